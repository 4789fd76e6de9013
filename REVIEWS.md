# Reviews

## 9 January 2027, of 948bb1f

I read the rules, the screens and their claims, and drove the page with tests that aren't committed.
I tried everyday wordings of a refusal; odd, repeated and stacked lists; odd reports; households'
lines with closures, groups, own letters and odd text; old and cut-short backups; a book replaced
from another tab; 400 random steps; and importing and mailing 5,000 rows, which took about 4 seconds
in Chromium. I saw no panic, and no claim broken. Sent lists never changed.

Each case starts from the sample charity on 1 March 2027, and each list is signed on 25 February
2027. Each bug was seen in Chromium.

### Bugs, worst first

**1. "No appeals or phone calls" is imported as a yes to appeals.** Tick Newsletters, Appeals, Email
and Post, and import:

    Name,Email,Wishes
    Dev Kapoor,dev@example.org,No appeals or phone calls

- Right: no to appeals and no to calls, or else the words are handed back, as "No appeals and calls"
  is. Dev refused appeals on 12 February, and has just refused them again.
- Seen: "Yes to newsletters and appeals by email. No to appeals by phone", with no warning. That
  overrides his refusal, and the Barn owl appeal now includes him by email.
- "no appeals/calls", "No emails or appeals" and "Please don't send me appeals or ring me" go the
  same way. The statement form also reads it as "No to appeals by phone", so recording it for
  Margaret Hale leaves her on the Barn owl appeal by post.

**2. "No appeals - newsletters by email" is imported as a yes to appeals, and a no to newsletters by
email.** With the same ticks, import:

    Name,Email,Address,Wishes
    Grace Okafor,grace@example.org,The Old Forge Fenny Cross FC2 9LB,No appeals - newsletters by email

- Right: no to appeals, with the yes either recorded or quoted as doubtful. No reading of these words
  agrees to appeals, which Grace refused in May 2026.
- Seen: "Yes to newsletters and appeals by post. No to newsletters and appeals by email", with no
  warning. The Barn owl appeal's letter is now to "Edith Okafor, Samuel Okafor & Grace Okafor".
- "No appeals.Newsletters by email" does the same. "No appeals - post is fine" grants appeals by
  email, and "no calls - email is fine" refuses all email.

**3. Two ditto marks swallow the rows between them, and a No becomes a yes.** Tick Newsletters, Email
and Post, and import this, with commas or with tabs:

    Name,Email,Address,Consent
    Ann Lee,ann@example.org,1 Elm Road,yes
    Bob Lee,bob@example.org,",no
    Cy Lee,cy@example.org,",yes

- Right: three rows, with Bob's a refusal, or else a warning that the list can't be read. A ditto
  mark is ordinary in a sheet that's typed up from paper, and README.md allows for the word "ditto".
- Seen: "Imported 2 of 2 rows", with no warning. Bob, who said no, gets Cy's yes and is included in
  issue 42. His address is "no, Cy Lee, cy@example.org", and Cy isn't in the book.
- A report of opt-outs loses rows too. This one says "Recorded 2 of 2 rows", and never mentions Dev
  or Ben, who are both still emailed issue 42:

      Email,Reason
      chloe@example.org,Too many
      arun@example.org,"
      dev@example.org,Moved
      ben@example.org,"

**4. Strangers who give only a town share a letter.** Tick Newsletters and Post, and import:

    Name,Address
    Ann Lee,Ashcombe
    Bob Roe,Ashcombe
    Cy Poe,Not provided
    Di Doe,Not provided

- Right: none of them has an address. README.md says so of a row that has only a town, or a word such
  as "n/a".
- Seen: issue 42 has a letter to "Ann Lee & Bob Roe", and another to "Cy Poe & Di Doe".

**5. A corrected list doesn't fill in a missing detail.** Import the first of these rows, and then
the second, under the headings `Name,Email,Address,Wishes`:

    Bo Ray,bo@example.org,,newsletters by post
    Bo Ray,bo@example.org,2 Elm Road,newsletters by post

- Right: he gets the address, since README.md says that an import fills in missing details. Failing
  that, the preview says that it won't be used.
- Seen: "Already imported", with no note. Issue 42 leaves him out, with "Agreed by post, but there's
  no postal address". The same happens when both rows are in one list.

### For the owner to decide

These follow README.md, or fall in a gap that it names, but each could hurt someone.

Households' lines:

- **Should a line stay when someone leaves?** Give 9 Glebe Close "Mr and Mrs Finch". It's left off,
  since Walter has died. Delete his address, which is the only way to give Joan a line, and her
  letter goes to "Mr and Mrs Finch". Nothing asks you to reword it.
- **Should a line name someone who isn't on that letter?** Give 3 Church Walk "Mr and Mrs MacLeod",
  and aim issue 42 at Donors. The envelope has the line, above the note "Not Morag MacLeod". Once
  it's sent, a second campaign writes to her that same day, without her rest. If she asks for her
  own letter instead, she gets it, and is still named on Iain's.
- **Should "Don't reuse this list" cover all whom an envelope names?** If Morag was outside the
  groups, or got it by email, and then refuses post, the sent list has "Mr and Mrs MacLeod" and no
  warning. Nor is there one when Samuel Okafor later asks for his own letter.
- **Should a line be left off when a housemate couldn't be sent the letter?** The ticket has no such
  exception, and it's still unconfirmed. It does keep the brief's rule about who's named.
- **Should losing a line be announced?** Editing the address of someone who lives alone drops their
  line. Restoring a backup from before a line and a move says only "This replaces the whole book".

Opt-outs and refusals:

- **Should an opt-out take an older date from its row?** In `dev@example.org,01/05/2025,02/20/2027`,
  read day first, the date of opting out can't be read, so the date of joining is used, and not the
  report's. His yes of January 2026 then stands. The same happens when the later date is blank, or is
  "20/02/2027 09.14", and a code such as 5.1.10 dates a row to 2010. The preview shows the date and
  the yes that stands, under a green "Supporter found".
- **Should a yes for a new email address reopen the old one?** Record an opt-out of 20 February for
  fatima@example.org. Import a row with her name, her postal address and f.new@example.org. Issue 42
  then goes to the address that opted out. The preview says only that the new one won't be used.
- **Should a second line of headings stop an import?** Paste a list headed `Name,Email,Opt out` below
  one headed `Name,Email,Consent`. The second heading is refused as a bad email address, and Peter
  Novak's "yes" to opting out is read as consent.
- **Should a No be kept out by a fault in another cell?** Fatima's No, with her name and email
  address, can't be imported if its Phone is "n/a". The preview says only "That isn't a phone
  number", and not that a refusal needs recording by hand.
- **Should a column such as "Do not email" stop an import?** It's ignored, with a warning, so a row
  with "yes" there gives Peter Novak newsletters by email.
- **Is a new name enough to make someone new?** An old yes from "Thomas Hale" at another address is
  offered as a new supporter, with no question, though Tom Hale has since refused.

# Reviews

## 9 January 2027, of 948bb1f

I read the rules, the screens and their claims, and drove the page with tests that aren't committed.
I tried everyday wordings of a refusal; odd, repeated and stacked lists; odd reports; households'
lines with closures, groups, own letters and odd text; old and cut-short backups; a book replaced
from another tab; 400 random steps; and importing and mailing 5,000 rows, which took about 4 seconds
in Chromium. I saw no panic, and no claim broken. Sent lists never changed.

Each case starts from the sample charity on 1 March 2027, and each list is signed on 25 February
2027. Each bug was seen in Chromium.

### Bugs, worst first

**1. "No appeals or phone calls" is imported as a yes to appeals.** Tick Newsletters, Appeals, Email
and Post, and import:

    Name,Email,Wishes
    Dev Kapoor,dev@example.org,No appeals or phone calls

- Right: no to appeals and no to calls, or else the words are handed back, as "No appeals and calls"
  is. Dev refused appeals on 12 February, and has just refused them again.
- Seen: "Yes to newsletters and appeals by email. No to appeals by phone", with no warning. That
  overrides his refusal, and the Barn owl appeal now includes him by email.
- "no appeals/calls", "No emails or appeals" and "Please don't send me appeals or ring me" go the
  same way. The statement form also reads it as "No to appeals by phone", so recording it for
  Margaret Hale leaves her on the Barn owl appeal by post.

**2. "No appeals - newsletters by email" is imported as a yes to appeals, and a no to newsletters by
email.** With the same ticks, import:

    Name,Email,Address,Wishes
    Grace Okafor,grace@example.org,The Old Forge Fenny Cross FC2 9LB,No appeals - newsletters by email

- Right: no to appeals, with the yes either recorded or quoted as doubtful. No reading of these words
  agrees to appeals, which Grace refused in May 2026.
- Seen: "Yes to newsletters and appeals by post. No to newsletters and appeals by email", with no
  warning. The Barn owl appeal's letter is now to "Edith Okafor, Samuel Okafor & Grace Okafor".
- "No appeals.Newsletters by email" does the same. "No appeals - post is fine" grants appeals by
  email, and "no calls - email is fine" refuses all email.

**3. Two ditto marks swallow the rows between them, and a No becomes a yes.** Tick Newsletters, Email
and Post, and import this, with commas or with tabs:

    Name,Email,Address,Consent
    Ann Lee,ann@example.org,1 Elm Road,yes
    Bob Lee,bob@example.org,",no
    Cy Lee,cy@example.org,",yes

- Right: three rows, with Bob's a refusal, or else a warning that the list can't be read. A ditto
  mark is ordinary in a sheet that's typed up from paper, and README.md allows for the word "ditto".
- Seen: "Imported 2 of 2 rows", with no warning. Bob, who said no, gets Cy's yes and is included in
  issue 42. His address is "no, Cy Lee, cy@example.org", and Cy isn't in the book.
- A report of opt-outs loses rows too. This one says "Recorded 2 of 2 rows", and never mentions Dev
  or Ben, who are both still emailed issue 42:

      Email,Reason
      chloe@example.org,Too many
      arun@example.org,"
      dev@example.org,Moved
      ben@example.org,"

**4. Strangers who give only a town share a letter.** Tick Newsletters and Post, and import:

    Name,Address
    Ann Lee,Ashcombe
    Bob Roe,Ashcombe
    Cy Poe,Not provided
    Di Doe,Not provided

- Right: none of them has an address. README.md says so of a row that has only a town, or a word such
  as "n/a".
- Seen: issue 42 has a letter to "Ann Lee & Bob Roe", and another to "Cy Poe & Di Doe".

**5. A corrected list doesn't fill in a missing detail.** Import the first of these rows, and then
the second, under the headings `Name,Email,Address,Wishes`:

    Bo Ray,bo@example.org,,newsletters by post
    Bo Ray,bo@example.org,2 Elm Road,newsletters by post

- Right: he gets the address, since README.md says that an import fills in missing details. Failing
  that, the preview says that it won't be used.
- Seen: "Already imported", with no note. Issue 42 leaves him out, with "Agreed by post, but there's
  no postal address". The same happens when both rows are in one list.

### For the owner to decide

These follow README.md, or fall in a gap that it names, but each could hurt someone.

Households' lines:

- **Should a line stay when someone leaves?** Give 9 Glebe Close "Mr and Mrs Finch". It's left off,
  since Walter has died. Delete his address, which is the only way to give Joan a line, and her
  letter goes to "Mr and Mrs Finch". Nothing asks you to reword it.
- **Should a line name someone who isn't on that letter?** Give 3 Church Walk "Mr and Mrs MacLeod",
  and aim issue 42 at Donors. The envelope has the line, above the note "Not Morag MacLeod". Once
  it's sent, a second campaign writes to her that same day, without her rest. If she asks for her
  own letter instead, she gets it, and is still named on Iain's.
- **Should "Don't reuse this list" cover all whom an envelope names?** If Morag was outside the
  groups, or got it by email, and then refuses post, the sent list has "Mr and Mrs MacLeod" and no
  warning. Nor is there one when Samuel Okafor later asks for his own letter.
- **Should a line be left off when a housemate couldn't be sent the letter?** The ticket has no such
  exception, and it's still unconfirmed. It does keep the brief's rule about who's named.
- **Should losing a line be announced?** Editing the address of someone who lives alone drops their
  line. Restoring a backup from before a line and a move says only "This replaces the whole book".

Opt-outs and refusals:

- **Should an opt-out take an older date from its row?** In `dev@example.org,01/05/2025,02/20/2027`,
  read day first, the date of opting out can't be read, so the date of joining is used, and not the
  report's. His yes of January 2026 then stands. The same happens when the later date is blank, or is
  "20/02/2027 09.14", and a code such as 5.1.10 dates a row to 2010. The preview shows the date and
  the yes that stands, under a green "Supporter found".
- **Should a yes for a new email address reopen the old one?** Record an opt-out of 20 February for
  fatima@example.org. Import a row with her name, her postal address and f.new@example.org. Issue 42
  then goes to the address that opted out. The preview says only that the new one won't be used.
- **Should a second line of headings stop an import?** Paste a list headed `Name,Email,Opt out` below
  one headed `Name,Email,Consent`. The second heading is refused as a bad email address, and Peter
  Novak's "yes" to opting out is read as consent.
- **Should a No be kept out by a fault in another cell?** Fatima's No, with her name and email
  address, can't be imported if its Phone is "n/a". The preview says only "That isn't a phone
  number", and not that a refusal needs recording by hand.
- **Should a column such as "Do not email" stop an import?** It's ignored, with a warning, so a row
  with "yes" there gives Peter Novak newsletters by email.
- **Is a new name enough to make someone new?** An old yes from "Thomas Hale" at another address is
  offered as a new supporter, with no question, though Tom Hale has since refused.

## 9 January 2027, a second review, of 8cf5c31

The code is the same, so the bugs and questions above still stand, and aren't repeated. I drove the
released page in Chromium, looking where that review hadn't: a yes that's followed by a no; unknown
headings; short rows; one person twice in a list; duplicate records; groups and campaigns' names;
downloads pasted back in; dates typed by key; double clicks; time zones and midnight; and changing a
list from another tab while it's being sent. A book of 5,000 supporters and 64 mailings (56 MB)
opened in about a second, and survived a backup and a restore. I saw no panic, and no claim broken.

Each case starts from the sample charity on 1 March 2027. Each list is signed on 25 February 2027,
with Newsletters, Appeals, Email and Post ticked.

### Bugs, worst first

**6. "Please pause" or "do not contact me" is overruled by a yes that comes before it.** Import:

    Name,Email,Wishes
    Peter Novak,novak@example.org,Newsletters by email. Please pause

- Right: a no to everything, as README.md says of "Please pause" with no date, or else the words are
  handed back. No reading of them asks for a newsletter four days later.
- Seen: "Yes to newsletters by email", and a no to the rest, with no pause and no warning. That
  overrides his refusal of November, and issue 42 includes him.
- "Newsletters by email. Please do not contact me" does the same. "Newsletters and appeals by email.
  No more appeals please" overrides Dev Kapoor's refusal, and puts him on the Barn owl appeal.
- The statement form reads these the same way. Recording "Newsletters by post. Please pause" for
  Margaret Hale leaves her on issue 42.

**7. Under headings that it doesn't know, only those who didn't tick the box are imported.** Import:

    Your name,Your email,Send me the newsletter
    Ann Lee,ann@example.org,Yes
    Peter Novak,novak@example.org,

- Right: no yes for Peter, since README.md says that silence isn't permission. Failing that, a
  warning about the third column, like the one for an ignored column when a heading is known.
- Seen: the headings and Ann "can't be imported", each for a cell that belongs to no column. Peter's
  row has no note, and is "Yes to newsletters and appeals by email". "Import 1 row" overrides his
  refusal, and issue 42 includes him.

**8. A newcomer's second row loses its details with no note, and its yes goes to the first row's.**
Import:

    Name,Email,Address,Wishes,Date
    Ann Lee,ann@example.org,1 Old Road,newsletters by post,01/05/2025
    Ann Lee,ann@example.org,9 New Road,newsletters by post,20/02/2027

- Right: the preview says "This row's postal address differs from the book's, and won't be used", as
  it does when she's already in the book.
- Seen: row 2 shows "9 New Road" and "Already a supporter", with no note. Issue 42 goes to 1 Old
  Road, and the new address is nowhere in the book. Unlike bug 5, this row is recorded.
- A father and son become one person in the same way, with no note. The Dawn chorus walk is then
  emailed to senior@example.org, though only the son asked for it:

      Name,Email,Address,Wishes
      John Smith,senior@example.org,1 Elm Road,newsletters by post
      John Smith,junior@example.org,1 Elm Road,events by email

**9. A campaign whose group is typed, but not picked, goes to everyone.** In New campaign, give a
name, type "Donors" under "Only these groups", and click Save.

- Right: it's for Donors, or the form asks. The field says "Donors", above "Leave this empty to
  consider everyone", and a supporter's form does keep a group that's typed like this.
- Seen: it's saved as "Newsletters for everyone", with 15 of 26 included, where Donors has 9 of 13.
  The form's count and the campaign's page show that, but nothing says that the group was dropped.

**10. Groups that differ only by a sign become one.** Give Margaret Hale the new group
"Gifts < £100", and then give Arun Nair "Gifts > £100".

- Right: two groups, or a word on why not. README.md has no rule that groups ignore signs.
- Seen: Arun is put in "Gifts < £100". Likewise "Age 60+" becomes "Age 60-", and "Band A+" becomes
  "Band A".

**11. A number in a name gains a space.** Name a campaign "£10,000 for 1,000 trees".

- Right: it's kept as typed.
- Seen: it's saved as "£10, 000 for 1, 000 trees". The group "Gave £1,000" becomes "Gave £1, 000".

### For the owner to decide

- **Should a closed duplicate be able to take a refusal?** Add a second Samuel Okafor at The Old
  Forge, and close it as "Added by mistake". The Overview's search offers two identical lines, and
  the statement form doesn't say that one is closed. Record "Please do not contact me" there, and
  he's still on issue 42's letter. If the duplicate has his email address, an imported No goes to it
  unasked, noting only "Their record stays closed".
- **Should a couple's No reach both?** A No from "Iain and Morag MacLeod" at 3 Church Walk can be
  settled as only one of them. Choose Iain, and Morag still gets issue 42, with no reminder.
- **Should a row whose cells have slipped be imported?** Under `Name,Email,Address,Wishes`, the short
  row `Dev Kapoor,dev@example.org,no appeals` is a yes to appeals, which are posted to "no appeals".
  Under `Name,Email,Wishes,Address`, an unquoted "everything by email, no appeals" is a yes to
  appeals too. The preview shows the yes, and says "Adds their postal address".
- **Should a line break end a refusal in the middle of a sentence?** Words pasted from an email may
  wrap, as in "Please don't send me any newsletters or", and then "appeals by post". That's a yes to
  appeals by post, with no warning, and puts Grace Okafor on the Barn owl appeal's letter.
- **Is "Fundraising events by email" a yes to appeals?** It's read as appeals and events, and so
  overrides Dev's refusal of appeals. "News about events by email" also grants newsletters.
- **Should a list that's plainly month first be read day first?** If one row has 01/20/2026, only
  that row is refused. Peter Novak's 01/12/2026 is read as December, and overrides his refusal of
  November, though he signed in January.
- **Should a restore count the details that it takes back?** After a changed email address, a move
  and a longer rest, restoring an earlier backup says only "This replaces the whole book".
- **Should a mailer's list keep a number as it is?** The text list has `'+44-7700-900109` for a
  number that's written with a + and dashes, so that a spreadsheet won't run it. A report that has
  the number in that form can't be recorded.

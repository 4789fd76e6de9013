// Names for the sample's people, campaigns and addresses, which the page's tests share. The tests'
// clock says 1 March 2027.
import ./rules/helpers { date }

pub const margaret = 0
pub const tom = 1
pub const priya = 2
pub const arun = 3
pub const edith = 4
pub const hannah = 8
pub const rosa = 10
pub const iain = 11
pub const morag = 12
pub const chloe = 13
pub const dev = 14
pub const alice = 15
pub const walter = 16
pub const peter = 19
pub const george = 21
pub const niamh = 22
pub const ben = 23
pub const lucy = 24

// The first three people whom a test adds.
pub const first_added = 26
pub const second_added = 27
pub const third_added = 28

pub const issue_41 = 2
pub const hedge_laying = 3
pub const issue_42 = 4
pub const owl_appeal = 5
pub const dawn_chorus = 6
pub const new_campaign = 7

// No supporter or campaign has this.
pub const unknown_id = 99

pub const church_walk = "3 Church Walk, Little Hythe, LH6 3RP"
pub const glebe_close = "9 Glebe Close, Fenny Cross, FC2 4TU"
pub const mill_lane = "4 Mill Lane, Ashcombe, AS1 2DW"
pub const old_forge = "The Old Forge, Fenny Cross, FC2 9LB"

test "the tests' names for the sample's ids are right" {
  charity = book(date("2027-03-01"))
  named = [
    margaret, tom, priya, arun, edith, hannah, rosa, iain, morag, chloe, dev, alice, walter, peter,
    george, niamh, ben, lucy,
  ]
  expect named.map(id => charity.people[id].details.name.cut(' ').0).join(" ")
    == "Margaret Tom Priya Arun Edith Hannah Rosa Iain Morag Chloe Dev Alice Walter Peter George Niamh Ben Lucy"
  expect charity.people.size == first_added

  campaigns = charity.sent.map(mailing => mailing.campaign) + charity.drafts
  expect campaigns[1..].map(campaign => (campaign.id, campaign.name)) == [
    (issue_41, "The Wren, issue 41"),
    (hedge_laying, "Hedge-laying day"),
    (issue_42, "The Wren, issue 42"),
    (owl_appeal, "Barn owl appeal"),
    (dawn_chorus, "Dawn chorus walk"),
  ]
}

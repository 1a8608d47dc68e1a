// The families and records that the tests of several subjects start from.
import ../helpers { circle }

pub const couples: Str = "year: 2027\nhousehold: Ann, Bob\nhousehold: Cy, Dee\n"

pub const couples_summary: Str = "4 people in 2027: Ann, Bob, Cy and Dee.\nNo draw from last year was given.\nThere are 4 legal draws.\n"

pub const couples_warnings: Str = """
  warning: Ann could work out from their own slip who Bob drew.
  warning: Bob could work out from their own slip who Ann drew.
  warning: Cy could work out from their own slip who Dee drew.
  warning: Dee could work out from their own slip who Cy drew.

  """

pub const five: Str = "year: 2027\nhousehold: Ann, Bob\npeople: Cy, Dee, Eve\n"

pub const five_summary: Str = "5 people in 2027: Ann, Bob, Cy, Dee and Eve.\nNo draw from last year was given.\nThere are 8 legal draws.\n"

pub const with_gus: Str = """
  2027: Ann -> Gus
  2027: Bob -> Cy
  2027: Cy -> Ann
  2027: Dee -> Eve
  2027: Eve -> Dee
  2027: Gus -> Bob
  """

pub const five_apart: Str = "year: 2027\npeople: Ann, Bob, Cy, Dee, Eve\n"

pub const five_apart_summary: Str = "5 people in 2027: Ann, Bob, Cy, Dee and Eve.\nNo draw from last year was given.\nThere are 44 legal draws.\n"

pub const six: Str = "people: Ann, Bob, Cy, Dee, Eve, Gus\n"

pub const cousins: List<Text> = ["Ann", "Bob", "Cy", "Dee", "Eve", "Gus"]

pub const last_record: Text = circle(2026, "Ann Bob Cy Dee Eve Gus")

pub const this_record: Text = circle(2027, "Ann Cy Eve Bob Gus Dee")

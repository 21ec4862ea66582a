// A program whose accesses have been mapped to fields before it runs. Running it can't fault, and
// yields visits to records in place of addresses.
//
// Its registers have been substituted away. The sums here are over *variables* instead, each of
// which is one loop's index or one `random` statement's choice.
import ./draws { Odds, Range }
import ./machine { Sum }
import ./memory { Use }

// Some consecutive uses of one record of an array, written as if it were record 0.
pub data Site {
  array: Size,
  uses: List<Use>,
  is_scattered: Bool,  // whether the record is chosen at random
  step: Size = 0,      // in a scan, how many records it moves on by in each pass
}

// `site` is a position in `Plan.sites`, and `index` is the record's. In a loop's special form, it's
// the first of some records that are `step` apart.
pub data Target { site: Size, index: Sum, step: Int = 0 }

pub data Branch { odds: Odds, body: List<Step> }
pub data Loop { variable: Size, count: Sum, body: Body }

// A `pick` is a visit to a scattered site.
pub type Step =
  | visit(Target)
  | pick(Target)
  | draw(variable: Size, bound: Sum)
  | branch(Branch)
  | repeat(Loop)

// The commonest loops have forms of their own, which can be run many passes at a time.
pub type Body =
  | steps(List<Step>)
  | scan(first: Target)             // visits evenly spaced records
  | trials(first: Target?, Branch)  // may do that too, and then takes a branch by chance
  | sample(first: Target, Range)    // visits one of some evenly spaced records at random

pub data Plan { sites: List<Site>, steps: List<Step>, variable_count: Size }

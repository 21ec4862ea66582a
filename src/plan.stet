// A program whose accesses have been mapped to fields before it runs. Running it can't fault, and
// yields visits to records in place of addresses.
//
// Its registers have been substituted away. The sums here are over *variables* instead, each of
// which is one loop's index or one `random` statement's choice.
import ./draws { Odds }
import ./machine { Sum }
import ./memory { Use }

// The program, or its trace, is too irregular for a shortcut, and has to be run a use at a time.
pub data Irregular {}

// Some consecutive uses of one record of an array, written as if it were record 0.
pub data Site {
  array: Size,
  uses: List<Use>,
  is_scattered: Bool,  // whether the record is chosen at random
}

// `site` is a position in `Plan.sites`, and `index` is the record's.
pub data Target { site: Size, index: Sum }

pub data Branch { odds: Odds, body: List<Step> }
pub data Loop { variable: Size, count: Sum, body: List<Step> }

pub type Step = visit(Target) | draw(variable: Size, bound: Sum) | branch(Branch) | repeat(Loop)

pub data Plan { sites: List<Site>, steps: List<Step>, variable_count: Size }

// Groups what a call read into the inputs that a near miss can be blamed on.
import ./program { Variable, max_parameters, variable_at }
import ./summary { Fact }

// A variable is one input, however many of its bytes were read.
pub type Input = argument(Size) | callers_scratch | variable(Size)

// Inputs are numbered so that they can be keys: the arguments, the callers' scratch memory and then
// the variables.
pub fn input_number(variables: [Variable], fact: Fact) -> Size {
  if fact.kind is :argument { return fact.place }
  variable = variable_at(variables, fact.place) else return max_parameters
  max_parameters + 1 + variable
}

pub fn input_numbered(number: Size) -> Input {
  if number < max_parameters { return :argument(number) }
  if number == max_parameters { :callers_scratch } else { :variable(number - max_parameters - 1) }
}

// Whether the input with this number is one of the listed variables.
pub fn is_listed(number: Size, listed: Set<Size>) -> Bool {
  input_numbered(number) is :variable(index) and listed.has(index)
}

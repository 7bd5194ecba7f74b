// Why a given rule can't be used. Lines are counted from 1.
import printf
import ./acceptance { Margin }
import ./shapes { Degree, Shape }

pub table Asymmetry | wording: Str {
  missing           | "a point missing"
  repeated          | "a point repeated"
  other_weight      | "a point of another weight"
}

pub type Refusal =
  | no_rows
  | bad_row(line: Size, Shape)
  | weight_not_positive(line: Size)
  | not_inside(line: Size, Margin)
  | on_a_face(line: Size, Margin)
  | wrong_sum(F64, Shape)
  | not_symmetric(line: Size, Asymmetry)
  | unsolved(Degree)

// Returns 2 for what isn't a table at all, and 1 for a table that isn't a rule.
pub fn Refusal.exit_code(self) -> u8 {
  claim result != 0

  if self is :no_rows | :bad_row(_, _) { 2 } else { 1 }
}

pub fn Refusal.message(self) -> Text {
  match self {
    :no_rows => "the given rule has no rows"
    :bad_row(line, shape) => "line {line}: expected a row of {shape.corners} finite numbers"
    :weight_not_positive(line) => "line {line}: the weight isn't positive"
    :not_inside(line, margin) => "line {line}: a barycentric coordinate is under {margin}"
    :on_a_face(line, margin) =>
      "line {line}: the point has to be strictly inside, even with a margin of {margin}"
    :wrong_sum(sum, shape) => {
      digits = printf.format_double(sum, 'g', 10)
      "the weights add up to {digits}, but their sum has to be 1 or 1/{shape.per_cube}, within 0.1%"
    }
    :not_symmetric(line, flaw) => "line {line}: not symmetric, as its group has {flaw.wording}"
    :unsolved(degree) => "the given rule's groups couldn't be solved at degree {degree}"
  }
}

// Doubles a written number and adds `extra`, a digit at a time, as one would on paper.
pub fn double_on_paper(written: Str, extra: Int) -> Text {
  var answer = "", carry = extra
  for byte in written.bytes.reversed() {
    if byte.to_digit(10) is some(digit) {
      sum = 2 * digit + carry
      answer = "{sum % 10}{answer}"
      carry = sum / 10
    } else {
      answer = ",{answer}"
    }
  }

  if carry == 0 { answer } else if answer.size % 4 == 3 { "1,{answer}" } else { "1{answer}" }
}

test "all sixty-four counts are written as they would be on paper" {
  var here = "1", in_all = "1"
  for square in 1..=64 {
    expect in_full(on_square(square)) == here
    expect in_full(total(square)) == in_all
    here = double_on_paper(here, 0)
    in_all = double_on_paper(in_all, 1)
  }
}

expect in_full(total(64)) == "18,446,744,073,709,551,615"
expect in_full(on_square(64)) == "9,223,372,036,854,775,808"
expect in_full(1_000_007) == "1,000,007"

import ./parser

fn rewritten(typed: Str) -> Text {
  change = write_as_decimal(parser.parse(typed)) else return "no step"
  change.equation.text()
}

test rewritten {
  "p = 201/4"                   => "p = 50.25"
  "x = -3/8"                    => "x = −0.375"
  "x > 1/20"                    => "x > 0.05"
  "x = 1/125"                   => "x = 0.008"
  "x = 12345671/10"             => "x = 1234567.1"
  "x = 1/100000000000000000000" => "x = 0.00000000000000000001"
  "x = 18446744073709551617/2"  => "x = 9223372036854775808.5"
  "x = 20"                      => "no step"
  "x = 1/3"                     => "no step"
  "x <= -7/30"                  => "no step"
  "1 = 1/2"                     => "no step"
}

test "a fraction has as many places as long division takes, if that ends" {
  for bottom in 1..=2000 {
    var remainder = 1 % bottom, places = 0
    while remainder != 0 and places <= bottom {
      remainder = remainder * 10 % bottom
      places += 1
    }

    value = Fraction.from_int(1).over(Fraction.from_int(bottom)) else panic("no bottom is zero")
    expect places_of(value) == if remainder == 0 { some(places) } else { none }
  }
}

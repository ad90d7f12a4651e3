fn shown(text: Str) -> Text? { ExactSignificance.read(text).map(found => "{found}") }

test shown {
  "0.05"                       => "0.05"
  "+.0500"                     => "0.05"
  "15E-3"                      => "0.015"
  "0.000_1"                    => none
  "0.124999999999999999999999" => "0.124999999999999999999999"
  "0"                          => none
  "1"                          => none
  "-0.5"                       => none
  "1e-999999999999"            => none
}

expect ExactSignificance.read("0.05") == usual_significance

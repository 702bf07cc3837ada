test plain_spelling {
  "CV-1"                    => "cv-1"
  "CV \u{2013}\u{a0}1"      => "cv-1"
  "CV\u{200b}1"             => "cv-1"
  "CV1"                     => "cv1"
  "\u{2212} -CV-1 \u{2015}" => "-cv-1-"
  "É@AZ[_"                  => "É@az[_"
}

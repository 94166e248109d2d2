test isolate {
  "Dalia"               => "Dalia"
  "Zoë’s 2nd"           => "Zoë’s 2nd"
  "داليا"               => "\u{200e}\u{2068}داليا\u{2069}"
  "Oud ٢"               => "\u{200e}\u{2068}Oud ٢\u{2069}"
  "\u{202e}Dalia"       => "\u{200e}\u{2068}\u{202e}Dalia\u{2069}"
  "\u{2069}نور\u{2067}" => "\u{200e}\u{2068}نور\u{2069}"
}

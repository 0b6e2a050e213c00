// An earlier build could save both of these spellings.
fn town_named(typed: Str) -> Text? {
  names: [Str] = ["León", "Leon", "Léon  de Arriba"]
  named(names.map(name => Option { value: name, label: name }), typed)?.value
}

test town_named {
  " león "         => "León"
  "leon "          => "Leon"
  "léon"           => none
  "leon de arriba" => "Léon  de Arriba"
  "leon de"        => none
  " "              => none
}

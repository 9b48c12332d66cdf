test spelling_of {
  "Σ", :standard               => "σ"
  "ΣΕΙΣΜΌΣ", :standard         => "σεισμός"
  "Esta", :standard            => "esta"
  "ESTA\u{301}", :standard     => "está"
  "ŁÓDŹ", :standard            => "łódź"
  "I\u{307}zmir", :standard    => "izmir"
  "İ\u{307}", :standard        => "i"
  "I\u{307}\u{307}", :standard => "i"
  "i\u{307}\u{307}", :standard => "i\u{307}\u{307}"
  "J\u{30c}", :standard        => "ǰ"
  "E\u{301}\u{323}", :standard => "ẹ\u{301}"
  "Isik", :standard            => "isik"
  "Isik", :turkish             => "ısik"
  "IŞIK", :turkish             => "ışık"
  "İZMI\u{307}R", :turkish     => "izmir"
  "MİLLÎ", :turkish            => "millî"
}

test agrees {
  "compania", "compañía"        => true
  "COMPAÑIA", "compañía"        => true
  "compan\u{303}ia", "compañía" => true
  "está", "esta"                => false
  "pèche", "pêche"              => false
  "i\u{307}cin", "için"         => true
  "i\u{307}cin", "i\u{307}çin"  => true
  "viêt", "việt"                => false
}

// The last three spellings are ones that only an older model has.
test is_spelled {
  "ESTA\u{301}", "está", :standard               => true
  "esta", "está", :standard                      => false
  "ISI", "ısı", :turkish                         => true
  "ISI", "isi", :turkish                         => false
  "i\u{307}çi\u{307}n", "için", :standard        => true
  "I\u{307}çin", "i\u{307}çin", :standard        => false
  "i\u{307}çin", "i\u{307}çin", :standard        => true
  "i\u{307}çi\u{307}n", "i\u{307}çin", :standard => false
}

// Languages, and the pairs of them that people translate.
import json { Json }

// A code such as "mt" or "sr-latn". Only lower case is accepted, so a language has one spelling.
pub type Language = Text where is_code(it), "must be a lower-case code, such as fr or pt-br"

// A pair has a direction: handling English to Maltese says nothing about Maltese to English.
pub data Pair is Json { from: Language, to: Language } where from != to, "needs two languages"

fn is_code(text: Str) -> Bool {
  (primary, _) = text.cut('-')
  2 <= primary.size <= 3
    and text.size <= 12
    and primary.bytes.all(c => c is 'a'..='z')
    and text.bytes.all(c => c is 'a'..='z' | '0'..='9' | '-')
    and not text.ends_with("-")
    and not text.contains("--")
}

test is_code {
  "mt"            => true
  "fry"           => true
  "sr-latn"       => true
  "es-419"        => true
  ""              => false
  "EN"            => false
  "pt-BR"         => false
  "english"       => false
  "en-"           => false
  "en--gb"        => false
  "ca-valencia-x" => false
}

// What names and ranks an alarm.
import json { Json }
import sql { Row }

pub type Tag = Text where is_tag(it)

fn is_tag(text: Str) -> Bool {
  first = text.get(0) else return false
  text.size <= 100
    and (first.is_letter() or first.is_digit())
    and text.bytes.all(c => c.is_letter() or c.is_digit() or c is '_' | '-' | '.' | ':')
}

// The most urgent comes first.
pub type Priority = critical | high | medium | low
pub Priority is Json
pub Priority is Row

expect is_tag("21-PT.101:HI_HI") and not ["", "..", "a b", "é"].any(text => is_tag(text))

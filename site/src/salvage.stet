// Reads the journal's saved text.
import json
import ./journal { Journal }

pub fn read_journal(text: Str) -> Journal? { json.try_decode<Journal>(text) }

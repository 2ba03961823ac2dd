// The journal as it's kept in the browser.
import json { Json }
import ./change { Changes }

data Saved { changes: Changes }
Saved is Json { is_saved = true }

pub fn write(take changes: Changes) -> Text {
  claim read(result) == changes

  json.encode(Saved { changes })
}

pub fn read(text: Str) -> Changes? { json.try_decode<Saved>(text)?.changes }

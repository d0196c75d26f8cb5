// The file that a model is saved in, which is JSON.
pub module

import json
import ./model { Model }

// Fails for a tree that's too deep to be read back, which is one of 128 levels or more.
pub fn encode(model: Model) -> Text fails TooDeep {
  claim if succeeds { json.is_copy(decode(result), model) }

  json.encode_deep(model)
}

pub fn decode(contents: [u8]) -> Model fails json.Error { json.decode_saved<Model>(contents) }

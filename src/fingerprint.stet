// A short text that stands for a large value, so that a page can say which one it showed.
import codec
import json { Json }
import sha256

pub fn of<T: Json>(value: T) -> Text { codec.hex(sha256.sha256(json.encode(value))) }

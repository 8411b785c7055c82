// What a resident quotes to say which job they mean, such as J1001.
import json { Json }

pub data Reference { number: Int }
pub Reference is Json

pub fn Reference.text(self) -> Text { "J{@number}" }

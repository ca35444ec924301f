// Writes the refusals that name a sheet or a word. An error's own message is logged, so it can't
// hold what people wrote.
import error
import json
import server/http { Request, Response }

// A failure that has no sentence is left to the server's usual format, which this follows.
pub fn with_names(_: Request, failure: error.Error) -> Response {
  (sentence, values) = failure.sentence() else fail failure
  message = filled(sentence, Map.of_pairs(values))
  body = json.object().put("error", failure.client_code()).put("message", message).finish()
  http.json(failure.status, body)
}

// Each placeholder is filled once, even if a value has braces of its own.
fn filled(sentence: Str, values: Map<Text, Text>) -> Text {
  sentence.split('{')
    .map(part => match part.cut('}') {
      (name, some(rest)) => "{values[name]}{rest}"
      (text, none) => Text(text)
    })
    .join("")
}

expect filled(`{a} and {b}.`, Map.of_pairs([("a", `{b}`), ("b", "c")])) == `{b} and c.`

// What the routes that take or send one file have in common.
import error
import server/http { Response }
import ./dyes
import ./file_names
import ./plan

// This fits the largest grid and its legend.
pub const upload_limits = http.Options { max_body: 128 << 10 }

// Returns the body's text, if it's a good file of the kind that `name` stands for.
pub fn accept(name: Str, body: http.Body) -> Text {
  // Once it's stored, a table isn't refused by its reader, and has a combination.
  claim if succeeds and dyes.parse(result, :stored) fails { name != file_names.dyes }
  claim if succeeds and name == file_names.dyes and dyes.parse(result, :stored) returns found {
    not found.is_empty()
  }

  if not file_names.is_valid(name) {
    fail error.bad_request(
      "a file's name is up to 60 of a-z, 0-9, - and _, and then .txt",
      code: "bad_name",
    )
  }

  text =
    body.bytes.utf8() else fail error.bad_request("a file must be UTF-8 text", code: "bad_file")
  plan.validate_upload(name, text) catch e {
    line = e.line else fail error.bad_request("{e.reason}", code: "bad_file")
    fail error.bad_request("line {line}: {e.reason}", code: "bad_file")
  }

  text
}

pub fn download(name: Str, text: Str) -> Response {
  http.user_file_download("text/plain; charset=utf-8", name, copy text.bytes)
}

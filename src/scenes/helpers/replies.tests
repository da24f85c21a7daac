// Reading a refusal, a page or a sheet.
import csv
import server/scenarios { Reply }
import server/sheets

pub fn is_refused(reply: Reply, status: Int, code: Str) -> Bool {
  reply.status() == status and reply.text_at("code") == code
}

pub fn is_refused_for(reply: Reply, field: Str) -> Bool {
  reply.status() == 400 and reply.text_at("field") == field
}

pub fn is_bad_password(reply: Reply) -> Bool {
  reply.status() == 403 and reply.text_at("code") == "bad_password"
}

pub fn needs_password(reply: Reply) -> Bool { is_refused(reply, 403, "password_needed") }

pub fn listed_ids(page: Reply) -> List<Int> {
  List.filled_by(page.int_at("items.size"), at => page.int_at("items.{at}.id"))
}

pub fn listed_names(page: Reply) -> List<Text> {
  List.filled_by(page.int_at("items.size"), at => page.text_at("items.{at}.name"))
}

pub fn rows_of(sheet: Reply) -> List<List<Text>> {
  expect sheet.status() == 200 and sheet.header("content-type") == sheets.content_type
  csv.rows(sheet.body.trim_prefix("\u{feff}"), ',') catch e { panic("it isn't CSV: {e}") }
}

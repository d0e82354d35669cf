// Records and receipts as files, and the commands that replace the whole record.
import browser
import json
import widgets/dialog
import widgets/toasts
import ./desk
import ./example
import ./rules/records { Details, Record }
import ./text/receipt_lines { spreadsheet }

fn file_name(ending: Str) -> Text { "{desk.record.route} {desk.record.date}{ending}" }

pub fn save_copy() {
  Files.download(File([json.encode(desk.record)], file_name(".json")))
}

pub fn save_stored_text() {
  text = desk.stored_text() else return
  Files.download(File([text], "Unreadable custody record.txt"))
}

pub fn save_spreadsheet() {
  Files.download(File([spreadsheet(desk.outcome)], file_name(" receipt.csv")))
}

pub action open_copy(file: File) {
  skip if running

  text = await Files.read_text(file) else ""
  if json.try_decode<Record>(text) is some(opened) {
    await offer(opened)
  } else {
    toasts.show(
      "That file isn't a custody record, or its entries contradict each other. Nothing was changed.",
      kind: :error,
    )
  }
}

pub action open_example() {
  skip if running

  await offer(example.record)
}

fn offer(next: Record) {
  // If another tab changes the record's details meanwhile, the answer may be about the wrong one.
  var agreed: Details? = none
  while desk.has_own_work and agreed != desk.details {
    agreed = copy desk.details
    is_wanted = await dialog.confirm(
      "Replace {desk.record.route} with {next.route}?",
      detail: "This browser keeps one record. To keep this one, cancel and choose Record, Save a copy.",
      accept: "Replace",
      is_destructive: true,
    )
    if not is_wanted { return }
  }

  desk.put(next)
}

// The record that's being worked on, which is saved in the browser at each change.
import storage
import ./example
import ./rules/receipt { receipt_for }

live saved = storage.slot("custody-record", example.record, area: :unsent)

pub live record = @saved.value
pub live book = @record.book
pub live outcome = receipt_for(@book)

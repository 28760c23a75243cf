// Why a call was refused. A call that's refused has changed nothing of the caller's records.
pub type Refusal =
  // The size given for a record or an item isn't positive.
  | bad_record_size
  // The key at this position in the list reaches outside its record.
  | key_outside_record(Size)
  // The key at this position in the list is empty, or is a float of other than 4 or 8 bytes.
  | bad_key_size(Size)
  // The buffer's size isn't the size of a record or an item times the length of the order.
  | count_mismatch
  // There's less scratch memory than scratch_per_record bytes for each record or item.
  | scratch_too_small
  // The order doesn't name each position exactly once.
  | bad_order
  // The buffer's size isn't a whole number of records.
  | partial_record
  // The sample's size isn't that of one record.
  | bad_sample_size
  // The record at this position is the first that should go before the one just ahead of it.
  | out_of_order(Size)
  // There are this many groups, and the array for their starts is shorter.
  | too_many_groups(Size)

// Returns a phrase for a log. It's a constant, so there's nothing to free.
export fn Refusal.message(self) -> Str {
  from constants

  match self {
    :bad_record_size => "the size of a record or an item isn't positive"
    :key_outside_record(_) => "a key reaches outside its record"
    :bad_key_size(_) => "a key is empty, or is a float of other than 4 or 8 bytes"
    :count_mismatch => "the buffer doesn't hold one record or item for each place in the order"
    :scratch_too_small => "there's too little scratch memory"
    :bad_order => "the order doesn't name each position exactly once"
    :partial_record => "the buffer isn't a whole number of records"
    :bad_sample_size => "the sample isn't the size of one record"
    :out_of_order(_) => "the records aren't in the order of the keys"
    :too_many_groups(_) => "the array is too short for the groups"
  }
}

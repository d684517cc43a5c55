// Why a work's record is the same under each of its keys.

part of records

pub proof fn true_records_agree(
  older: [Record],
  newer: [Record],
  all: [Definition],
  style: Style,
  names: NameList,
) {
  require every record in older { record.is_true_to(all, style, names) }
  require every record in newer { record.is_true_to(all, style, names) }

  claim agree_on_works(older, newer, all)

  prove every by_old in older {
    every by_present in newer {
      if is_old_key_of(all, by_old.key, by_present.key) { by_old.is_same_work(by_present) }
    }
  } by {
    old_key_gives_same_record(by_old, by_present, all, style, names)
  }
}

proof fn old_key_gives_same_record(
  by_old: Record,
  by_present: Record,
  all: [Definition],
  style: Style,
  names: NameList,
) {
  claim if by_old.is_true_to(all, style, names)
      and by_present.is_true_to(all, style, names)
      and is_old_key_of(all, by_old.key, by_present.key) {
    by_old.is_same_work(by_present)
  } by {
    old_key_gives_same_entry(all, by_old.key, by_present.key)
    prove every name: Text { by_old.fields.get(name) == by_present.fields.get(name) }
  }
}

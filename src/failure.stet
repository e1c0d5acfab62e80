// Why the program stops without a folder.

pub table Trouble   | exit_code: u8 {
  nothing_to_rescue | 1
  bad_option        | 2
  outage            | 3
  cannot_write      | 4
}

pub data Failure { trouble: Trouble, message: Text }

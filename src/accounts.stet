// An account, and the three ways to compare two of them:
// - As a *person*, by user ID or name. This decides who may approve, and who is shown just once.
// - As an *account*, by `==`. This decides what's recorded. Each of a person's accounts is kept,
//   since they may come back with the user ID or the name of any.
// - By *user ID* alone, as earlier versions did. This is only for checking what was saved, which
//   has to accept their stores too.

// As sudo reported it.
pub data Account { uid: Int, name: Text }

// Neither renaming an account nor making it again makes a new person.
pub fn Account.is_same_person(self, other: Account) -> Bool {
  @uid == other.uid or @name == other.name
}

pub fn has_person(accounts: [Account], account: Account) -> Bool {
  claim result == any other in accounts { other.is_same_person(account) }

  accounts.any(other => other.is_same_person(account))
}

pub fn add_account(edit accounts: List<Account>, account: Account) {
  claim (old accounts).is_prefix_of(accounts)
  claim every other: Account {
    accounts.has(other) == (other == account or (old accounts).has(other))
  }

  accounts.push_unique(account)
}

pub fn add_accounts(edit accounts: List<Account>, more: [Account]) {
  claim (old accounts).is_prefix_of(accounts)
  claim every account: Account {
    accounts.has(account) == (more.has(account) or (old accounts).has(account))
  }

  for account in more { add_account(edit accounts, account) }
}

// Earlier versions recorded just one name for each editor's user ID.
pub fn has_user_id_for_older_stores(accounts: [Account], account: Account) -> Bool {
  claim result == any other in accounts { other.uid == account.uid }

  accounts.any(other => other.uid == account.uid)
}

// Removing an admin. No request may do that, so it's left to whoever starts the service.
import logging
import settings
import unicode
import server/members { Member }
import server/rules
import ./access
import ./state { database }

// Applies the setting REMOVE_ADMIN. Fails if it names the only admin.
pub fn apply(name: Str) {
  decision = database.change(rules.no_caller(), (state, tx) => {
    decided = decide(tx.members.by_name(name), tx.members.list().items)
    if decided is :remove(leaver) {
      tx.allow_when_full()  // An admin who has filled the memory mustn't be safe from removal.
      members.remove_account(edit tx, leaver.id, members.allowed_by_app(), database)

      // Two admins' names can fold alike, as sam and ſam do.
      folded = unicode.fold_simple(leaver.name)
      if not state.removed_admins.has(folded) { state.removed_admins.insert(folded, tx.now) }
    }

    decided
  })

  match decision {
    :remove(_) => logging.info("REMOVE_ADMIN: removed the admin {name}")
    :no_such_admin => logging.warn("REMOVE_ADMIN: no admin is named {name}, so nobody was removed")
    :only_admin => fail settings.invalid(
      "REMOVE_ADMIN",
      "{name} is the only admin, so add another admin first, with a new ADMIN_NAME and ADMIN_PASSWORD",
    )
  }
}

// The library uses each ADMIN_NAME only once, but takes ZOË for a new one after zoë, though both
// are the same name at a login. So this keeps its own record.
pub fn was_removed(name: Str) -> Bool {
  removed = database.state().removed_admins.all().keys()
  removed.any(leaver => comparable(leaver) == comparable(name))
}

// This is the same for all of the spellings that a login takes for one name, even once their case
// is folded. `unicode.name_key` won't do, since it keeps joiners, and takes Weiss for Weiß.
fn comparable(name: Str) -> Text {
  unjoined = name.replace("\u{200c}", "").replace("\u{200d}", "")
  folded = unicode.fold_simple(unicode.nfd(unicode.trim(unjoined)))

  // Folding turns the Greek iota below into a letter. As a mark, it sorts with the other accents.
  unicode.nfd(folded.replace("\u{3b9}", "\u{345}"))
}

type Decision = remove(Member) | only_admin | no_such_admin

fn decide(named: Member?, planners: [Member]) -> Decision {
  // Only the admin who was named is removed, and another is always left.
  claim if result is :remove(gone) { named == gone and has_admin_role(gone) }
  claim if result is :remove(gone) {
    any kept in planners { kept.id != gone.id and has_admin_role(kept) }
  }

  // An admin is spared only if they're the last.
  claim (result is :no_such_admin) == not (named is some(member) and has_admin_role(member))
  claim if result is :only_admin {
    every other in planners { other.id == named?.id or not has_admin_role(other) }
  }

  leaver = named else return :no_such_admin
  if not access.is_admin(leaver.role) { return :no_such_admin }

  has_successor = planners.any(other => access.is_admin(other.role) and other.id != leaver.id)
  if has_successor { :remove(leaver) } else { :only_admin }
}

// The claims' own words for `access.is_admin`.
spec fn has_admin_role(member: Member) -> Bool { member.role > access.Role.finance.rank }

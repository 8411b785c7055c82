// Follows a street for a visitor who has signed in to do that. Signing in loads the page afresh, so
// their request is handed to the next page. It isn't in the address, where a link could put it.
import widgets/toasts
import ../../src/following

const key = "street to follow"

// Call this only once they've signed in, so that giving up leaves nothing behind.
pub fn follow_on_next_page(street: Int) { _ = Storage.set(:tab, key, "{street}") }

task follow_as_asked {
  street = Storage.get(:tab, key)?.to_int() else return
  _ = Storage.set(:tab, key, none)
  await Server.following.set(street, true)
  toasts.show("You now follow this street.", kind: :success)
}

// The planner's draft. It's kept after the address's #, which no server is sent, so none can refuse
// a draft for its length.
import router
import ./made_up/state { borders, towns }
import ./rules/draft { Draft }
import ./rules/draft_link { read_link, write_link }

live link: Text? = router.fragment().strip_prefix("draft=").map(it => Text(it))

pub live current: Draft? = if @link is some(text) {
  read_link(towns.size, borders, text)
} else {
  none
}

pub live is_damaged = @link is not none and @current is none

pub fn replace(draft: Draft) { put_in_address(write_link(draft)) }

pub fn drop_damaged() {
  if @is_damaged { put_in_address(none) }
}

fn put_in_address(text: Text?) {
  address: Href = if text is some(kept) { "/#draft={kept}" } else { "/" }
  router.replace(router.with_current_query(address))
}

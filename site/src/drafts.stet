// The planner's draft. It's kept after the address's #, which no server is sent, so none can refuse
// a draft for its length.
import router
import extra/undo { History }
import ./local_files
import ./made_up/state { borders, towns }
import ./rules/csv_file { Problem }
import ./rules/draft { Draft, Refusal }
import ./rules/draft_file { read_draft, write_draft }
import ./rules/draft_link { read_link, write_link }
import ./rules/editing { Edit, edited }
import ./rules/following { Followed, follow_patients }
import ./rules/study { Study }
import ./words

live link_in_address: Text? = router.fragment().strip_prefix("draft=").map(it => Text(it))

var link: Text? = @link_in_address
var history = History<Draft?>.new(max_steps: Size.max_items())

// What the last step did, in a sentence.
pub var news = ""

// What "Follow the patients" did, if nothing has been done since.
pub var followed: Followed? = none

pub live current: Draft? = if @link is some(text) {
  read_link(towns.size, borders, text)
} else {
  none
}

pub live is_damaged = @link is not none and @current is none
pub live can_undo = @history.can_undo()

// A link that's pasted in doesn't load the page again if it differs only in its draft.
task follow_address {
  restart on @link_in_address

  if @link_in_address == @link { return }
  @history.record(@current)
  (@link, @news, @followed) = (copy @link_in_address, "", none)
}

// Makes one step, for Undo to take back.
pub fn replace(draft: Draft, news: Str) {
  @history.record(@current)
  keep(write_link(draft), news)
}

pub fn change(wanted: Edit) fails Refusal {
  before = copy @current else panic("only a draft that's shown can be edited")
  after = edited(before, towns, wanted)
  replace(after, words.edit_made(wanted, before, after))
}

// It's one step, or none if no town moves.
pub fn follow(study: Study) {
  before = copy @current else panic("only a draft that's shown can be edited")
  outcome = follow_patients(before, towns, study)
  said = words.towns_moved(outcome.moves.size)
  if outcome.moves.is_empty() { @news = said } else { replace(outcome.draft, said) }
  @followed = outcome
}

pub fn read(text: Str) -> Draft fails Problem { read_draft(towns, borders, text) }

pub fn download(draft: Draft) {
  local_files.download_csv("draft.csv", write_draft(towns, draft))
}

pub fn undo() {
  var draft = copy @current
  if @history.undo(edit draft) { keep(draft.map(write_link), "One step was undone.") }
}

pub fn drop_damaged() {
  if @is_damaged { keep(none, "") }
}

fn keep(text: Text?, news: Str) {
  (@link, @news, @followed) = (copy text, Text(news), none)
  address: Href = if text is some(kept) { "/#draft={kept}" } else { "/" }
  router.replace(router.with_current_query(address))
}

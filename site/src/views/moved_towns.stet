// What "Follow the patients" did. It's in the side panel, where a long list takes nothing from the
// map.
import ../made_up/state { towns }
import ../rules/following { Followed }
import ../words

pub view MovedTowns(followed: Followed) {
  <section class="followed" aria-label="Following the patients">
    <h3>{words.towns_moved(followed.moves.size)}</h3>
    if not followed.moves.is_empty() {
      // Its key starts each new list at the top.
      <ul key={followed.moves} tabindex="0" aria-label="Towns that moved">
        for move in followed.moves {
          <li><strong>{towns[move.town].name}</strong>", from {move.from} to {move.to}"</li>
        }
      </ul>
    }
    if followed.held_back > 0 { <p class="held">{words.held_back(followed.held_back)}</p> }
  </section>
}

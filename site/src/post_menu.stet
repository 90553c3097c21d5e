// A signpost's menu, which says what each choice would bring.
import widgets/menus
import ./advice { Choice, Deed }
import ./game
import ./stalls
import ./village { Amounts, PathId, Way }
import ./words

// `tried` is what the player is thinking of doing to the post. If a hint opened the menu,
// `hinted_way` takes the focus. Whichever row has the focus is tried.
data Menu { post: PathId, tried: Deed? = none, hinted_way: Way? = none }

var menu: Menu? = none

pub live open_post = @menu?.post
live tried = @menu?.tried
live hinted_way = @menu?.hinted_way

// The shares that the dashed rings show.
pub live preview = shares_if_tried()

fn shares_if_tried() -> Amounts? { advice.preview(game.board, try @open_post, try @tried) }

pub fn open(post: PathId) { @menu = Menu { post } }

pub fn open_at_hint(hint: Choice) {
  @menu = Menu { post: hint.id, tried: Deed.point(hint.way), hinted_way: hint.way }
}

fn try_out(deed: Deed) {
  if edit @menu is some(shown) { shown.tried = deed }
}

pub view PostMenu() {
  if @open_post is some(id) { <MenuAt key={id} id={id}/> }
}

view MenuAt(id: PathId) {
  live choices = advice.choices_at(game.board, id)

  <menus.ContextMenu
    anchor={:element("#post-{id}")}
    popup_label={words.post(id)}
    popup_class="post-menu"
    on.close={@menu = none}
  >
    <p class="muted">
      if game.board.can_tie(id) {
        "Tickets for {stalls.name(game.board.player)}"
      } else {
        "You have no ribbons left. Untie one first."
      }
    </p>
    for choice in @choices key choice.way { <ChoiceItem choice={choice}/> }
    if game.board.ribbons.has(id) { <UntieItem id={id}/> }
  </menus.ContextMenu>
}

// A pointer tries a row only by moving or pressing, since a menu can open under one that's at rest.
view ChoiceItem(choice: Choice) {
  live is_current = game.board.signs[choice.id] == choice.way

  <menus.RadioItem
    checked={@is_current}
    class.tried={@tried == :point(choice.way)}
    autofocus={@hinted_way == choice.way}
    disabled={not game.board.can_tie(choice.id)}
    on.click={game.point(choice.id, choice.way)}
    on.focus={try_out(:point(choice.way))}
    on.pointermove={try_out(:point(choice.way))}
    on.pointerdown={try_out(:point(choice.way))}
  >
    <span>{words.way(choice.id, choice.way)}</span>
    <b class.success={choice.gain > 0} class.danger={choice.gain < 0}>
      if @is_current { "keep" } else { {words.signed(choice.gain)} }
    </b>
  </menus.RadioItem>
}

view UntieItem(id: PathId) {
  <menus.MenuItem
    class.tried={@tried == :untie}
    on.click={game.untie(id)}
    on.focus={try_out(:untie)}
    on.pointermove={try_out(:untie)}
    on.pointerdown={try_out(:untie)}
  >
    "Untie the ribbon"
  </menus.MenuItem>
}

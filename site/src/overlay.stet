// The buttons that lie over the picture: a name under each tent, and a target on each signpost.
import shading { Vec2, vec2 }
import widgets/menus
import ./advice { Choice }
import ./game
import ./stalls
import ./village { PathId, Stall, path_count, stall_count }
import ./words

pub view Overlay() {
  for stall in 0..stall_count { <StallName stall={stall}/> }
  for id in 0..path_count { <PostButton id={id}/> }
  if game.open_post is some(id) { <PostMenu key={id} id={id}/> }
}

// Puts its children over a place on the green.
pub view Pinned(at: Vec2, children: view()) {
  live spot = game.plan.to_picture(at) * 100

  <div class="pinned" style.left="{@spot.x}%" style.top="{@spot.y}%">children()</div>
}

pub view Dot(stall: Stall) {
  (red, green, blue) = stalls.css_channels(stall)

  <span class="dot" style.background-color="rgb({red} {green} {blue})"></span>
}

view StallName(stall: Stall) {
  live is_yours = game.board.player == stall

  <Pinned at={game.plan.place(stall) + vec2(0, 7.6)}>
    <button
      class="stall-name"
      aria-pressed={@is_yours}
      aria-label="Play as {stalls.name(stall)}"
      on.click={game.choose(stall)}
      on.keydown={if is_gust_key(event) { game.hold_by_key(stall) }}
      on.blur={game.let_go_of_key()}
    >
      if @is_yours { "★ " }
      {stalls.name(stall)}
    </button>
  </Pinned>
}

fn is_gust_key(event: KeyEvent) -> Bool {
  event.key.lower_ascii() == "g" and not (event.ctrl or event.alt or event.meta)
}

view PostButton(id: PathId) {
  <Pinned at={game.plan.lane_of(id).point(0.5)}>
    <button
      id="post-{id}"
      class="post"
      aria-label={words.post(id)}
      aria-haspopup="menu"
      aria-expanded={game.open_post == id}
      on.click={game.open(id)}
    ></button>
  </Pinned>
}

view PostMenu(id: PathId) {
  live choices = advice.choices_at(game.board, id)

  <menus.ContextMenu
    anchor={:element("#post-{id}")}
    popup_label={words.post(id)}
    popup_class="post-menu"
    on.close={game.close_post()}
  >
    <p class="muted">
      if game.board.can_tie(id) {
        "Tickets for {stalls.name(game.board.player)}"
      } else {
        "You have no ribbons left. Untie one first."
      }
    </p>
    for choice in @choices key choice.way { <ChoiceItem choice={choice}/> }
    if game.board.ribbons.has(id) { <UntieItem id={id}/> }
  </menus.ContextMenu>
}

// A pointer tries a row only by moving or pressing, since a menu can open under one that's at rest.
view ChoiceItem(choice: Choice) {
  live is_current = game.board.signs[choice.id] == choice.way

  <menus.RadioItem
    checked={@is_current}
    class.tried={game.tried == :point(choice.way)}
    autofocus={game.hinted_way == choice.way}
    disabled={not game.board.can_tie(choice.id)}
    on.click={game.point(choice.id, choice.way)}
    on.focus={game.try_out(:point(choice.way))}
    on.pointermove={game.try_out(:point(choice.way))}
    on.pointerdown={game.try_out(:point(choice.way))}
  >
    <span>{words.way(choice.id, choice.way)}</span>
    <b class.success={choice.gain > 0} class.danger={choice.gain < 0}>
      if @is_current { "keep" } else { {words.signed(choice.gain)} }
    </b>
  </menus.RadioItem>
}

view UntieItem(id: PathId) {
  <menus.MenuItem
    class.tried={game.tried == :untie}
    on.click={game.untie(id)}
    on.focus={game.try_out(:untie)}
    on.pointermove={game.try_out(:untie)}
    on.pointerdown={game.try_out(:untie)}
  >
    "Untie the ribbon"
  </menus.MenuItem>
}

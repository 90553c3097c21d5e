// The buttons that lie over the picture: a name under each tent, and a target on each signpost.
import shading { Vec2, vec2 }
import ./display
import ./game
import ./gusts
import ./post_menu { PostMenu }
import ./stalls
import ./village { PathId, Stall, path_count, stall_count }
import ./words

pub view Overlay() {
  for stall in 0..stall_count { <StallName stall={stall}/> }
  for id in 0..path_count { <PostButton id={id}/> }
  <PostMenu/>
}

// Puts its children over a place on the green.
pub view Pinned(at: Vec2, children: view()) {
  live spot = display.plan.to_picture(at) * 100

  <div class="pinned" style.left="{@spot.x}%" style.top="{@spot.y}%">children()</div>
}

pub view Dot(stall: Stall) {
  (red, green, blue) = stalls.css_channels(stall)

  <span class="dot" style.background-color="rgb({red} {green} {blue})"></span>
}

view StallName(stall: Stall) {
  live is_yours = game.board.player == stall

  <Pinned at={display.plan.place(stall) + vec2(0, 7.6)}>
    <button
      class="stall-name"
      aria-pressed={@is_yours}
      aria-label="Play as {stalls.name(stall)}"
      on.click={game.choose(stall)}
      on.keydown={gusts.press_key(event, stall)}
      on.blur={gusts.let_go_of_key()}
    >
      if @is_yours { "★ " }
      {stalls.name(stall)}
    </button>
  </Pinned>
}

view PostButton(id: PathId) {
  <Pinned at={display.plan.lane_of(id).point(0.5)}>
    <button
      id="post-{id}"
      class="post"
      aria-label={words.post(id)}
      aria-haspopup="menu"
      aria-expanded={post_menu.open_post == id}
      on.click={post_menu.open(id)}
    ></button>
  </Pinned>
}

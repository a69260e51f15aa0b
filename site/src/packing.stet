// The panel in which the bin is packed.
import browser
import icons { Icon }
import extra/sortable
import ./game
import ./rules/load { Weight }
import ./still { PackedBag }

table title(weight: Weight) -> Str {
  :heavy => "Heavy bag"
  :light => "Light bag"
}

pub view Packing() {
  var drags_ended = 0

  contents = game.trip.bin.load
  centimeters = (100.0 * contents.center_height()).to_fixed(0)

  <section class="packing" aria-labelledby="packing-title">
    <h2 id="packing-title">"Pack the bin"</h2>
    <div class="bin" inert={not game.can_pack}>
      if game.bags.is_empty() {
        <p class="nothing">"It's empty. Add a bag, or tow it as it is."</p>
      }
      // The list starts afresh as it's locked, so that a bag that was lifted goes back. That's also
      // how a drag is ended while the pointer is still down.
      <BagList key={(game.can_pack, @drags_ended)} on.end_drag={@drags_ended += 1}/>
    </div>
    <div class="add">
      for weight in Weight.all {
        <button disabled={not game.can_add_bag} on.click={game.add_bag(weight)}>
          <Icon name={icons.plus}/>
          "Add {weight.name}"
        </button>
      }
    </div>
    <p id="weight">"{contents.kilograms()} kg with the bin, centered {centimeters} cm up."</p>
    <p id="packing-hint">
      if not game.can_pack {
        "Park the bin to repack."
      } else if game.can_add_bag {
        "Drag bags to reorder them. Weight up high feeds the waddle."
      } else {
        "It's full. Drag to reorder, or take a bag out."
      }
    </p>
  </section>
}

view BagList(on.end_drag) {
  live board = sortable.board(
    [game.bags],
    bag => bag.id,
    bag => title(bag.weight),
    on.move: game.move_bag(value),
  )

  // While a bag is lifted, this keeps Space from the rest of the page, wherever the focus is. If
  // the bag isn't being dragged, its grip has the focus, so Space presses that and drops it.
  fn drop_on_space(event: KeyboardEvent) {
    move = @board.planned else return
    if event.key != " " { return }
    event.stop_propagation()
    if not @board.is_pressed { return }
    event.prevent_default()
    if move.to != move.from { game.move_bag(move) }
    on.end_drag()
  }

  <sortable.Column
    board={@board}
    index={0}
    label="Bags, from the top down"
    on.mount={document.on_keydown(key => drop_on_space(key), capture: true)}
  >
    view row(bag) { <BagRow bag={bag}/> }
  </sortable.Column>
}

view BagRow(bag: PackedBag) {
  <div class="bag bag-{bag.weight.name}">
    <span>{title(bag.weight)}</span>
    <small>"{bag.weight.kilograms} kg"</small>
    <button
      class="icon ghost small"
      aria-label="Take out this {bag.weight.name} bag"
      on.click={game.remove_bag(bag.id)}
    >
      <Icon name={icons.x}/>
    </button>
  </div>
}

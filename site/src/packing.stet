// The panel in which the bin is packed.
import icons { Icon }
import extra/sortable
import ./game
import ./keys
import ./rules/load { Weight }
import ./still { PackedBag }

table title(weight: Weight) -> Str {
  :heavy => "Heavy bag"
  :light => "Light bag"
}

pub view Packing() {
  contents = game.trip.bin.load
  centimeters = (100.0 * contents.center_height()).to_fixed(0)

  <section class="packing" aria-labelledby="packing-title">
    <h2 id="packing-title">"Pack the bin"</h2>
    <div class="bin" inert={not game.can_pack}>
      if game.bags.is_empty() {
        <p class="nothing">"It's empty. Add a bag, or tow it as it is."</p>
      }
      <BagList/>
    </div>
    <div class="add">
      for weight in Weight.all {
        <button disabled={not game.can_add_bag} on.click={game.add_bag(weight)}>
          <Icon name={icons.plus}/>
          "Add {weight.name}"
        </button>
      }
    </div>
    <p id="weight">"{contents.kilograms()} kg with the bin, centered {centimeters} cm up."</p>
    <p id="packing-hint">
      if not game.can_pack {
        "Park the bin to repack."
      } else if game.can_add_bag {
        "Drag bags to reorder them. Weight up high feeds the waddle."
      } else {
        "It's full. Drag to reorder, or take a bag out."
      }
    </p>
  </section>
}

// extra/sortable can't be told to let go of a bag, so the list is made afresh instead: when it's
// locked, which puts a lifted bag back, and when a bag is dropped with the pointer still down.
view BagList() {
  var early_drops = 0

  <SortableBags key={(game.can_pack, @early_drops)} on.early_drop={@early_drops += 1}/>
}

view SortableBags(on.early_drop) {
  live board = sortable.board(
    [game.bags],
    bag => bag.id,
    bag => title(bag.weight),
    on.move: game.move_bag(value),
  )

  live _space = keys.space_drops_bag(
    @board.planned is not none,
    @board.is_pressed,
    on.drop_dragged: drop_early(),
  )

  fn drop_early() {
    if @board.planned is some(move) and move.to != move.from { game.move_bag(move) }
    on.early_drop()
  }

  <sortable.Column board={@board} index={0} label="Bags, from the top down">
    view row(bag) { <BagRow bag={bag}/> }
  </sortable.Column>
}

view BagRow(bag: PackedBag) {
  <div class="bag bag-{bag.weight.name}">
    <span>{title(bag.weight)}</span>
    <small>"{bag.weight.kilograms} kg"</small>
    <button
      class="icon ghost small"
      aria-label="Take out this {bag.weight.name} bag"
      on.click={game.remove_bag(bag.id)}
    >
      <Icon name={icons.x}/>
    </button>
  </div>
}

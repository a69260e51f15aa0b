// The panel in which the bin is packed.
import icons { Icon }
import extra/sortable { Sortable }
import ./game
import ./rules/load { Weight }
import ./still { PackedBag }

table title(weight: Weight) -> Str {
  :heavy => "Heavy bag"
  :light => "Light bag"
}

pub view Packing() {
  contents = game.trip.bin.load
  centimeters = (100.0 * contents.center_height()).to_fixed(0)

  <section class="packing" aria-labelledby="packing-title">
    <h2 id="packing-title">"Pack the bin"</h2>
    <div class="bin" inert={not game.can_pack}>
      if game.bags.is_empty() {
        <p class="nothing">"It's empty. Add a bag, or tow it as it is."</p>
      }
      // The list starts afresh as it's locked, so that a bag that was lifted goes back.
      <Sortable
        key={game.can_pack}
        items={game.bags}
        id={bag => bag.id}
        name={bag => title(bag.weight)}
        label="Bags, from the top down"
        on.move={game.move_bag(value)}
      >
        view row(bag) { <BagRow bag={bag}/> }
      </Sortable>
    </div>
    <div class="add">
      for weight in Weight.all {
        <button disabled={not game.can_add_bag} on.click={game.add_bag(weight)}>
          <Icon name={icons.plus}/>
          "Add {weight.name}"
        </button>
      }
    </div>
    <p id="weight">"{contents.kilograms()} kg with the bin, centered {centimeters} cm up."</p>
    <p id="packing-hint">
      if not game.can_pack {
        "Park the bin to repack."
      } else if game.can_add_bag {
        "Drag bags to reorder them. Weight up high feeds the waddle."
      } else {
        "It's full. Drag to reorder, or take a bag out."
      }
    </p>
  </section>
}

view BagRow(bag: PackedBag) {
  <div class="bag bag-{bag.weight.name}">
    <span>{title(bag.weight)}</span>
    <small>"{bag.weight.kilograms} kg"</small>
    <button
      class="icon ghost small"
      aria-label="Take out this {bag.weight.name} bag"
      on.click={game.remove_bag(bag.id)}
    >
      <Icon name={icons.x}/>
    </button>
  </div>
}

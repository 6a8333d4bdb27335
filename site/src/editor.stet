// The panel in which the row is put together.
import icons { Icon }
import extra/sortable { Move, Sortable }
import ./ball { Ball, Material, max_gap, max_weight, min_weight }
import ./controls { Slider }
import ./cradle { max_balls, min_balls }
import ./desk
import ./setup { moved }
import ./sphere { Bead }
import ./words
import ./workshop

data Chip { id: Int, at: Int, ball: Ball }

// Balls have no names, so these go with them when they're reordered, and a chip keeps its focus.
var ids = List.filled_by(max_balls, id => Int(id))
live chips = List.filled_by(desk.balls.size, at => Chip { id: @ids[at], at, ball: desk.balls[at] })

fn move_chip(move: Move<Int>) {
  @ids = moved(@ids, move.from.index, move.to.index)
  workshop.move_ball(move.from.index, move.to.index)
}

pub view Editor() {
  <section class="panel">
    <header>
      <h2>"The row"</h2>
      <button
        class="small ghost"
        disabled={not workshop.can_undo}
        on.click={workshop.undo_change()}
      >
        <Icon name={icons.undo_2}/>"Undo"
      </button>
      <button class="small" disabled={desk.balls.size == max_balls} on.click={workshop.add_ball()}>
        <Icon name={icons.plus}/>"Add a ball"
      </button>
    </header>
    <Sortable
      class="chips"
      items={@chips}
      id={chip => chip.id}
      name={chip => "ball {chip.at + 1}"}
      label="The balls, from left to right"
      flow={:across}
      on.move={move_chip(value)}
    >
      view row(chip) { <BallChip chip={chip}/> }
    </Sortable>
    <BallSettings at={workshop.selected} ball={workshop.selected_ball}/>
  </section>
}

view BallChip(chip: Chip) {
  <button
    class="plain choice ball-chip"
    aria-label="Ball {chip.at + 1}: {chip.ball.material.name}, {chip.ball.grams()} g"
    aria-pressed={chip.at == workshop.selected}
    on.click={workshop.select(chip.at)}
  >
    <Bead ball={chip.ball}/>
    "{chip.at + 1}"
  </button>
}

view BallSettings(at: Int, ball: Ball) {
  <header>
    <h3>"Ball {at + 1}" <small>{character(ball.material)}</small></h3>
    <button
      class="small ghost"
      disabled={desk.balls.size == min_balls}
      on.click={workshop.remove_ball()}
    >
      "Remove"
    </button>
  </header>
  <div class="materials" role="group" aria-label="Material">
    for material in Material.all {
      <button
        class="plain choice"
        aria-pressed={ball.material == material}
        on.click={workshop.set_material(material)}
      >
        <Bead ball={Ball { material, weight: 10 }}/>
        {material.label}
      </button>
    }
  </div>
  <Slider
    label="Weight"
    reading="{ball.grams()} g"
    low={min_weight}
    high={max_weight}
    level={ball.weight}
    on.slide={workshop.set_weight(value)}
  />
  if at < desk.balls.size - 1 {
    <Slider
      label="Gap to next"
      reading={words.gap(ball.gap)}
      low={0}
      high={max_gap}
      level={ball.gap}
      on.slide={workshop.set_gap(value)}
    />
  }
}

table character(material: Material) -> Str {
  :steel  => "hard, and loses almost nothing"
  :wood   => "firm, and loses a little"
  :rubber => "soft, slow and springy"
  :clay   => "soft, and hardly springs back"
}

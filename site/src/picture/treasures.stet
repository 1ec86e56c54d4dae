// Coins, thrones and the statue. Each is drawn standing on the origin.
import ../rules/treasure { Pile }
import ./layout { scatter }

const most_thrones_drawn = 6

pub fn best_metal(pile: Pile) -> Str {
  if pile.gold > 0 { "gold" } else if pile.silver > 0 { "silver" } else { "copper" }
}

// This draws all of a pile but the statue.
pub view Trove(pile: Pile) {
  for throne in 0..min(pile.thrones, most_thrones_drawn) {
    side = if throne % 2 == 0 { -1 } else { 1 }
    outward = 1 + throne / 2
    x = side * (heap_size(pile.gold) + 20) * outward * 2 / 5
    y = -heap_size(pile.gold) * (3 - outward).pow(2) / 7
    <g transform="translate({x} {y}) rotate({side * outward * 4})"><Throne/></g>
  }
  <Heap metal="gold" sacks={pile.gold} x={0}/>
  <Heap metal="silver" sacks={pile.silver} x={heap_size(pile.gold) * 3 / 4 + 8}/>
  <Heap metal="copper" sacks={pile.copper} x={-24}/>
}

// A heap's height goes by the cube root of what's in it, as a real one's does.
fn heap_size(sacks: Int) -> Int { (F64(sacks).cbrt() * 4.6).to_int_clamped(0, 200) }

pub view Heap(metal: Str, sacks: Int, x: Int) {
  if sacks == 0 { return }

  size = heap_size(sacks)

  <g class="heap" data-metal={metal} transform="translate({x} 0)">
    <path d="M{-size * 3 / 2} 0C{-size * 3 / 4} {-size / 4} {-size / 2} {-size} 0 {-size}S{size * 3 / 4} {-size / 4} {size * 3 / 2} 0z"/>
    for coin in 0..size / 2 {
      rise = scatter(coin, 85)
      <ellipse
        cx={(scatter(coin + 200, 200) - 100) * (100 - rise) * size / 10_000}
        cy={-2 - rise * size / 100}
        rx="3.5"
        ry="1.8"
      />
    }
    <path
      class="glint"
      transform="translate({size / 4} {-size * 4 / 5})"
      d="M0-6l1.5 4.5L6 0l-4.5 1.5L0 6l-1.5-4.5L-6 0l4.5-1.5z"
    />
  </g>
}

pub view Throne() {
  <g class="throne" data-metal="gold">
    <path d="M-12-14v-28l5 5 7-11 7 11 5-5v28z"/>
    <path d="M-7-16v-14q7-8 14 0v14z" fill="#b5303f" stroke="none"/>
    <path d="M-16 0v-22h5v9h22v-9h5V0h-5v-7h-22v7z"/>
    <rect x="-11" y="-17" width="22" height="5" rx="2" fill="#d9485a" stroke="none"/>
  </g>
}

// The dragon had it made, and it's of the dragon.
pub view Statue() {
  <g class="statue" fill="#63c2a2" stroke="#1f5f52" stroke-width="2" stroke-linejoin="round">
    <path d="M-4-84l-16-66-32 34q14 2 10 20q13-1 12 18q12-6 18 6z" fill="#449e86"/>
    <path d="M-20-150l-22 54M-20-150l-10 72" fill="none" stroke-width="1.2"/>
    <path d="M-20-20c-30 2-36-20-28-36l-6-2 14-12 2 18-5-2c-2 14 6 20 22 18z"/>
    <path d="M8-148l-12-18 20 12M16-152l-4-18 13 17" fill="#f5c542" stroke="#a8761a"/>
    <path d="M-26-18c-8-34 6-58 22-74c10-12 2-26 6-44c3-16 20-22 32-12l18 6q5 8-2 13l-22 3c-2 14 10 24 8 46c-1 16-4 30-4 52l8 4v6z"/>
    <path
      d="M26-120c0 12 10 20 8 40c-1 14-6 30-14 44c-10-24-2-44 0-58s0-18 6-26z"
      fill="#b9ead2"
      stroke="none"
    />
    <path d="M21-100h10M19-88h15M17-76h16M16-64h14" stroke-width="1"/>
    <path d="M-24-30c-2-32 34-34 30-4l10 10v6h-36zM6-78q8 22 30 16l6-8-8-2q-12 4-18-12"/>
    <circle cx="43" cy="-78" r="8" fill="#f5c542" stroke="#a8761a"/>
    <circle cx="27" cy="-142" r="3" fill="#e5384f" stroke="none"/>
    <path d="M50-133q-14 2-21-2" fill="none" stroke-width="1.5"/>
    <path d="M-50 0v-8h5v-10h90v10h5v8z" fill="#f5c542" stroke="#a8761a"/>
  </g>
}

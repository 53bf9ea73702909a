import ../rules/people { Person }
import ../rules/remarks { Mood }
import ./villages { livery }

type Hat = kerchief | cap | brim | toadstool | steeple | garland

data Looks { hat: Hat, skin: Literal, hair: Literal, has_beard: Bool = false }

table looks_of(person: Person) -> Looks {
  :odile  => Looks { hat: :kerchief, skin: "#a8704c", hair: "#2c1d1a" }
  :fitch  => Looks { hat: :cap, skin: "#f2c9a4", hair: "#c6622a" }
  :bram   => Looks { hat: :cap, skin: "#c58e62", hair: "#47301f", has_beard: true }
  :gammer => Looks { hat: :kerchief, skin: "#ebc7ad", hair: "#eeeae4" }
  :hob    => Looks { hat: :brim, skin: "#e7b088", hair: "#9a5a2a", has_beard: true }
  :marl   => Looks { hat: :cap, skin: "#9a6443", hair: "#e2ddd2", has_beard: true }
  :wren   => Looks { hat: :garland, skin: "#c58e62", hair: "#2c1d1a" }
  :morel  => Looks { hat: :toadstool, skin: "#f1dac4", hair: "#6b6460" }
  :tansy  => Looks { hat: :brim, skin: "#a8704c", hair: "#3a241c" }
  :ulric  => Looks { hat: :garland, skin: "#f0b79a", hair: "#d9a441", has_beard: true }
  :damask => Looks { hat: :steeple, skin: "#dcae88", hair: "#c9c4cc" }
  :pip    => Looks { hat: :cap, skin: "#dcae88", hair: "#2c1d1a" }
}

table Face | brows: Literal                  | mouth: Literal {
  open     | "M37 49l8-2M63 49l-8-2"         | "M46 67q4 2 8 0"
  smiling  | "M37 48q4-3 8 0M63 48q-4-3-8 0" | "M42 65q8 8 16 0"
  scowling | "M37 47l9 4M63 47l-9 4"         | "M44 70q6-6 12 0"
  askance  | "M37 50h8M55 48q4-4 8-1"        | "M45 69l11-3"
}

table face_of(mood: Mood) -> Face {
  :hopeful => :open
  :pleased => :smiling
  :angry   => :scowling
  :wry     => :askance
}

pub view Portrait(person: Person, mood: Mood) {
  live looks = looks_of(person)

  <svg
    class="portrait mood-{mood.name}"
    viewBox="5 5 90 90"
    aria-hidden="true"
    style.color={livery(person.village)}
  >
    <rect width="100" height="100" fill="currentColor" opacity="0.3"/>
    <path d="M14 100Q16 78 42 76H58Q84 78 86 100Z" fill="currentColor"/>
    <ellipse cx="50" cy="52" rx="25" ry="23" fill={@looks.hair}/>
    <path d="M38 76L50 90L62 76Z" fill="#fdf7e6"/>
    <ellipse cx="50" cy="56" rx="20" ry="22" fill={@looks.skin}/>
    if @looks.has_beard {
      <path
        d="M30 56Q28 86 50 88Q72 86 70 56Q66 66 60 66Q58 75 50 75Q42 75 40 66Q34 66 30 56Z"
        fill={@looks.hair}
      />
    }
    <g fill="none" stroke="#30241c" stroke-width="1.8" stroke-linecap="round">
      <path d="M37 61h0M63 61h0" stroke="#d9544655" stroke-width="7"/>
      <path d="M42 54h0M58 54h0" stroke-width="4"/>
      <path d="M50 55l-2 6h3" opacity="0.4"/>
      <path d={face_of(mood).brows}/>
      <path d={face_of(mood).mouth}/>
    </g>
    <Headwear hat={@looks.hat}/>
  </svg>
}

view Headwear(hat: Hat) {
  match hat {
    :kerchief => <path
      d="M26 50Q24 22 50 22Q76 22 74 50Q50 30 26 50ZM60 26L66 12L70 26L82 24L70 34Z"
      fill="#fdf7e6"
    />
    :cap => {
      <path d="M62 32Q68 10 84 14Q80 28 62 32Z" fill="#fdf7e6"/>
      <path d="M24 43Q24 22 50 22Q74 22 76 43Q50 36 24 43Z" fill="currentColor"/>
    }
    :brim => {
      <path
        d="M12 42Q20 34 32 33Q34 17 50 17Q66 17 68 33Q80 34 88 42Q50 46 12 42Z"
        fill="#f0cf78"
        stroke="#a67c2e"
      />
      <path d="M32 33H68" stroke="currentColor" stroke-width="5"/>
    }
    :toadstool => {
      <path d="M16 44Q20 15 50 15Q80 15 84 44Q50 38 16 44Z" fill="#b8413f"/>
      <path d="M32 32h0M50 24h0M68 32h0" stroke="#fdf7e6" stroke-width="8" stroke-linecap="round"/>
    }
    :steeple => {
      <path d="M58 6Q88 26 84 70L70 44Z" fill="#fdf7e6" opacity="0.8"/>
      <path
        d="M30 42L58 4L70 42Q50 34 30 42Z"
        fill="currentColor"
        stroke="#d3a24f"
        stroke-width="2"
      />
    }
    :garland => <g fill="none" stroke-linecap="round">
      <path d="M27 44Q50 26 73 44" stroke="#5d9a4a" stroke-width="7"/>
      <path d="M31 40h0M43 35h0M57 35h0M69 40h0" stroke="#fdf7e6" stroke-width="8"/>
      <path d="M31 40h0M43 35h0M57 35h0M69 40h0" stroke="#e0a030" stroke-width="3"/>
    </g>
  }
}

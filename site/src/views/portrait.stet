import ../rules/network { Clerk }

// Each face is drawn in a circle of radius 24. `hair` goes behind the head, and `hat` over it.
data Looks {
  skin: Literal,
  hair_color: Literal,
  hair: Literal,
  hat_color: Literal,
  hat: Literal,
  extra: Literal = "",
}

fn looks(clerk: Clerk) -> Looks {
  match clerk {
    :you => Looks {
      skin: "#d9a273",
      hair_color: "#3d2a1c",
      hair: "M-13 2C-17-22 17-22 13 2Z",
      hat_color: "#1f7a55",
      hat: "M-12-11Q0-15 12-11L17-4Q0-8-17-4Z",
    }
    :pip => Looks {
      skin: "#f6cfae",
      hair_color: "#a8481a",
      hair: "M-14 3C-18-19 18-19 14 3Z",
      hat_color: "#8f1d22",
      hat: "M-9-9L-7-20L11-17L10-6Z",
      extra: "M-8 3h.1M-6 4h.1M8 3h.1M6 4h.1",
    }
    :mabel => Looks {
      skin: "#a8714a",
      hair_color: "#f3f0ea",
      hair: "M-14 4C-17-8-12-14-5-15C-8-25 8-25 5-15C12-14 17-8 14 4Z",
      hat_color: "#f3f0ea",
      hat: "M-12-2C-12-18 12-18 12-2Q5-6 0-10Q-5-6-12-2Z",
      extra: "M-1 0a3.6 3.6 0 1 0 0 .1H1a3.6 3.6 0 1 0 0-.1",
    }
    :wren => Looks {
      skin: "#ecc297",
      hair_color: "#1e1b26",
      hair: "M-15 11C-21-25 21-25 15 11Z",
      hat_color: "#1e1b26",
      hat: "M-12-3C-12-18 12-18 12-3L4-5L2-9L0-5Z",
    }
    :otto => Looks {
      skin: "#efb99c",
      hair_color: "#5b5148",
      hair: "M-13 5V-8H13V5Z",
      hat_color: "#27232b",
      hat: "M-17-5Q-17-8-11-8C-12-25 12-25 11-8Q17-8 17-5ZM0 3Q-5 1-10 6Q-4 9 0 5Q4 9 10 6Q5 1 0 3Z",
    }
  }
}

// This goes inside an <svg>, centered on the origin.
pub view Face(clerk: Clerk) {
  live face = looks(clerk)

  <g class="clerk-{clerk.name}">
    <circle class="backdrop" r="24"/>
    <path d={@face.hair} fill={@face.hair_color}/>
    <path d="M-16 18Q0 6 16 18A24 24 0 0 1-16 18Z" fill="#2b3440"/>
    <path d="M-5 11L0 21L5 11Z" fill="#fff8e7"/>
    <ellipse rx="11" ry="12.5" fill={@face.skin}/>
    <path class="eyes" d="M-4.5 0h.1M4.5 0h.1"/>
    <path class="lines" d="M-3 7Q0 9.5 3 7"/>
    <path class="lines" d={@face.extra}/>
    <path d={@face.hat} fill={@face.hat_color}/>
  </g>
}

pub view Portrait(clerk: Clerk) {
  <svg class="portrait" viewBox="-24 -24 48 48" aria-hidden="true"><Face clerk={clerk}/></svg>
}

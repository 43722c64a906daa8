import json { Json }

pub type Hundredths = Decimal(2)

// The stowage factor is the room that a ton of cargo takes up, in cubic meters.
pub type Stowage = Hundredths where 0.30 <= it <= 3.00

pub table Cargo | label: Str       | stowage: Stowage | color: Literal {
  sunflower     | "Sunflower seed" | 2.30             | "#6f6a63"
  oats          | "Oats"           | 1.95             | "#e3d3a4"
  barley        | "Barley"         | 1.50             | "#d9bd78"
  corn          | "Corn"           | 1.36             | "#f6c431"
  soybeans      | "Soybeans"       | 1.32             | "#cfc072"
  wheat         | "Wheat"          | 1.25             | "#e5a93c"
  salt          | "Rock salt"      | 0.90             | "#e9c9c2"
  iron_ore      | "Iron ore"       | 0.40             | "#a4533a"
}

pub Cargo is Json

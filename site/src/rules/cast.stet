// The people who live round the courtyard, and what each does with a piece of gossip.
import json { Json }

pub table Resident | title: Str       | color: Literal | habit: Str {
  bruna            | "Signora Bruna"  | "#c2413b"      | "tells the whole fish queue"
  colonel          | "The Colonel"    | "#2f6f4f"      | "enters it in his log"
  anselmo          | "Father Anselmo" | "#6b4a9e"      | "has found Sunday's sermon"
  pia              | "Widow Pia"      | "#1f6a8c"      | "telephones all five sisters"
  nino             | "Little Nino"    | "#b35a0e"      | "sings it on the stairs"
  baker            | "The baker"      | "#a8386f"      | "hands it out with the bread"
}

Resident is Json

// What a scene is made of: roles to fill, a passage to read, and a decision.
import ./feelings { Feeling }
import ./people { Age }

// A scene's roles, in order. The lead is whoever catches the kite, and the reader plays them.
pub type Role = lead | other | third

// Something that has to be true of the person in a role.
pub type Condition =
  | aged(List<Age>)
  | has(Feeling)  // Toward anybody, on this roof or not, or toward nobody.
  | has_for(Feeling, Role)
  | lacks(Feeling)
  | family_of(Role)
  | neighbor_of(Role)    // Of a different household.
  | at_peace_with(Role)  // Neither has a grudge against the other.
  | at_home
  | visiting

// What a choice does to the neighborhood. Unless it names a matter of its own, a new feeling is
// about the scene's matter, which comes from the first feeling in its conditions that has one.
pub type Change =
  | ends(Role, Feeling)            // The feeling that met this role's condition.
  | turns(Role, Feeling, Feeling)  // That feeling becomes another, with the same target and matter.
  | gains(Role, Feeling)
  | gains_for(Role, Feeling, Role)
  | gains_about(Role, Feeling, Role, Text)

pub data Choice {
  label: Text,
  outcome: Text,
  memory: Text,  // Completes "As Kinjal, you ..." in the epilogue.
  changes: List<Change>,
}

pub data Scene {
  title: Text,
  roles: List<List<Condition>>,  // Each role's conditions, beginning with the lead's.
  passage: Text,
  choices: List<Choice>,
  is_last_resort: Bool = false,
}
  where 1 <= roles.size <= 3,
    2 <= choices.size <= 9,  // `--answers` has one digit for each choice.
    choices.all(choice => choice.changes.all(change => change.fits_cast(roles.size))),
    choices.all(choice => choice.changes.all(change => change.aims_any_grudge()))

// Whether a cast of this size has every role that the change names.
pub fn Change.fits_cast(self, size: Size) -> Bool {
  match self {
    :ends(role, _) | :turns(role, _, _) | :gains(role, _) => Int(role) < size
    :gains_for(role, _, target) | :gains_about(role, _, target, _) =>
      Int(role) < size and Int(target) < size
  }
}

// Whether a grudge that the change brings about is sure to be against somebody.
pub fn Change.aims_any_grudge(self) -> Bool {
  match self {
    :turns(_, former, feeling) => feeling.kind is not :grudge or former.kind is :grudge
    :gains(_, feeling) => feeling.kind is not :grudge
    :ends(_, _) | :gains_for(_, _, _) | :gains_about(_, _, _, _) => true
  }
}

pub fn Scene.is_for_anyone(self) -> Bool { @roles.size == 1 and @roles[0].is_empty() }

// With a scene that anyone can play alone, the kite has somewhere to land on any roof.
pub type Library = List<Scene> where it.any(scene => scene.is_for_anyone())

pub const young: List<Age> = [:child, :young_adult]
pub const grown: List<Age> = [:young_adult, :parent, :elder]
pub const older: List<Age> = [:parent, :elder]

import ./scenes { Choice, Condition, Scene }

// A scene with these roles, whose two choices change nothing.
pub fn scene_for(roles: [List<Condition>], title: Str = "A Scene") -> Scene {
  choice = Choice { label: "Wait.", outcome: "You wait.", memory: "waited", changes: [] }
  Scene { title, roles, passage: "The wind blows.", choices: [choice, choice] }
}

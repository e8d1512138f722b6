// Every scene that can play. Each module in library/ follows one kind of trouble.
import ./library/everyday
import ./library/grudges
import ./scenes { Scene }

pub const all: List<Scene> = everyday.all + grudges.all

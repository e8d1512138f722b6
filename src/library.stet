// Every scene that can play. Each module in library/ follows one kind of trouble.
import ./library/belonging
import ./library/children
import ./library/courtship
import ./library/everyday
import ./library/grudges
import ./library/leaving
import ./library/money
import ./scenes { Library }

pub const all: Library = belonging.all
  + children.all
  + courtship.all
  + everyday.all
  + grudges.all
  + leaving.all
  + money.all

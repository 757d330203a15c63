// Where the user is: the open screen, what it lists, and what's selected there. The views draw
// these lists and the keys act on their selections, so the two can't disagree.
import time { Date }
import ./listing { Listing }
import ./register { Register }
import ./review
import ./roster { Profile }

pub table Screen | title: Str  | key: Char {
  form           | "Encounter" | 'n'
  turtles        | "Turtles"   | 't'
  review         | "Review"    | 'r'
  merges         | "Merges"    | 'm'
}

// Encounters and merges are listed by their positions in the register. Only the open screen's lists
// have rows, except that the menu always counts the queue.
pub type Place {
  pub readonly screen: Screen = :form,
  pub readonly search: Text = "",
  // The turtles that the search finds.
  pub readonly turtles: Listing<Profile> = Listing.empty(),
  // The selected turtle's encounters, the newest first.
  pub readonly history: Listing<Size> = Listing.empty(),
  // The encounters in review.
  pub readonly queue: Listing<Size>,
  // The newest comes first.
  pub readonly merges: Listing<Size> = Listing.empty(),
  // The user came to this history by acting on one of its encounters, and not from the list above.
  pub readonly starts_in_history: Bool = false,
}

pub fn Place.new(register: Register) -> Place {
  var queue = Listing<Size>.empty()
  queue.set_items(review.queue(register))
  Place { queue }
}

// Starts at the top of that screen.
pub fn Place.open(edit self, screen: Screen, register: Register, latest_night: Date) {
  @clear(screen)
  @refresh(register, latest_night)
}

// Starts at the first turtle that's found, but keeps the place in her history if that was shown.
pub fn Place.set_search(edit self, take search: Text, register: Register, latest_night: Date) {
  earlier = copy @history
  @search = search
  @open(:turtles, register, latest_night)
  @history.follow(earlier)
}

// Selects a row of the open screen's main list.
pub fn Place.select(edit self, row: Size) {
  match @screen {
    :form => {}
    :turtles => if row != @turtles.row {
      @turtles.select(row)
      @list_history(from_top: true)
      @starts_in_history = false
    }
    :review => @queue.select(row)
    :merges => @merges.select(row)
  }
}

pub fn Place.select_visit(edit self, row: Size) { @history.select(row) }

// Lists the open screen afresh for a new night, and keeps its selection.
pub fn Place.refresh(edit self, register: Register, latest_night: Date) {
  @list(copy self, register, latest_night)
}

// Goes back to where the user acted, once the register may have changed, so that the same keys act
// on the same thing again.
pub fn Place.resume(edit self, earlier: Place, register: Register, latest_night: Date) {
  if earlier.screen != @screen { @clear(earlier.screen) }
  @queue.set_items(review.queue(register))
  @list(earlier, register, latest_night)
  @starts_in_history = earlier.history.selected() is some(visit) and @history.selected() == visit
}

fn Place.clear(edit self, screen: Screen) {
  self = Place { screen, search: @search, queue: @queue }
  @queue.select(0)
}

// Lists the open screen, and selects what was selected at the earlier place. If that's no longer
// listed, the selection stays on its row.
fn Place.list(edit self, earlier: Place, register: Register, latest_night: Date) {
  match @screen {
    :form => {}
    :turtles => {
      row = @turtles.row
      @turtles.set_items(roster.profiles(register, @search, latest_night))
      if earlier.find_turtle(@turtles.items) is some(found) { @turtles.select(found) }
      @list_history(from_top: @turtles.row != row)
      @history.follow(earlier.history)
    }
    :review => @queue.follow(earlier.queue)
    :merges => {
      @merges.set_items(List.filled_by(register.merges.size, at => Size(at)).reversed())
      @merges.follow(earlier.merges)
    }
  }
}

fn Place.list_history(edit self, from_top: Bool) {
  @history.set_items(@turtles.selected()?.encounters.reversed() else [])
  if from_top { @history.select(0) }
}

// Where the selected turtle is among these. One who has become part of another is found by her
// selected encounter.
fn Place.find_turtle(self, profiles: [Profile]) -> Size? {
  turtle = try @turtles.selected()?.turtle
  visit = try @history.selected()
  profiles.find_where(profile => profile.turtle == turtle)
    else profiles.find_where(profile => profile.encounters.has(visit))
}

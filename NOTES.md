# Notes

## Open questions
- **Should "Suggest again" keep someone whose bed can't be saved?** That's a guest with no saved room
  whose invitation is withdrawn while the board is open, or who wasn't on tour at the lock and has
  left again. Outside a hand-over it takes them out, as it always has, though everyone else keeps a
  bed. In a hand-over they stay, and saving is refused until a manager takes them out. They also keep
  a bed through a press that moves them out of a hand-over for a lucky turn.

## Rules that must always hold
Money
- All sharers' nights in a city cost the same, to within a cent.
- A private guest pays the room's whole price for their own nights, and no night costs more.
- No sharer pays more per night than one who spent fewer nights alone.
- Nobody pays for a night outside their own dates.
- A city's charges add up to exactly what its rooms cost on the nights when someone is in them.
- Where everyone stays throughout, bills and lucky turns are just as they were before part stays.
- A guest's dates are within the city's, and at least a night apart.
- Correcting a city and then correcting it back leaves every guest's dates and charge as they were.
- A room never has more than two people on one night, and a private room lists only its guest.
- Nobody pays for privacy unless they asked for it, and nobody who asked for it is given a roommate.
- Nobody is in two rooms in one city, so nobody is charged twice.
- A performer owes for their own nights in each billed city, less what they've paid.
- Rooms and their guests' dates are saved as they were entered, and only once the city is locked. A
  city with no rooms can't be billed.
- A change that the board has taken is never dropped without a word, except by "Cancel".
- A city that's on the bills doesn't change until a manager reopens it.
- A city that has ever been billed stays on record, with its history.
- A payment is never edited or erased. One that was a mistake is marked void, and stays in view.
- A payment is on its payer's bill and nobody else's, and says who recorded it.
- Nobody who has had a bed or a payment drops out of the books.
- Each change to a city is added to its history, which is never rewritten.

The lucky room
- It's suggested for whichever of that city's sharers has had it least. No suggestion gives a sharer
  a room of their own while another sharer in its rooms has had fewer turns.
- Each night that a sharer spends alone is a lucky night, unless no two people ever share a room in
  that city. They make a turn only when they're more than half of the city's nights.
- The suggested rooms leave no other sharer alone, and the city's screen names the same person as
  the rooms that are first offered.
- Nobody who is off tour is offered a room unless a manager has put them in one.

"Suggest again"
- It leaves a hand-over room as it is, with its number, its guests in their order, and their dates.
  That's a room on the board, saved or not, that lists three or more people, none of whom asked for
  privacy, and never has more than two on one night.
- The one exception is where a sharer would be left alone who has had more turns than a guest in a
  hand-over. That guest is the one with the fewest. A tie goes to one who stays throughout, and then
  by the line. If they stay throughout, the two swap places, and otherwise that one room is dealt out.
- Everyone who was in a room then has exactly one bed, and the dates that they had. The open question
  has the one exception.
- It never suggests a room with more than two people on one night.
- On a board with no hand-over room, everyone who is in a room is dealt out, whatever their dates,
  just as they were before hand-overs were kept.

Choices
- Only a performer can make their own choice. A manager can't make it for them.
- A choice that the page has taken is never dropped without a word. The last one that's made for a
  city, as a usual choice or as a roommate request is shown at once. It's saved, or else it goes back
  with a notice, as when the lock comes first.
- Nobody's choice changes once the manager has locked that city, and a lock can't be undone.
- A city is locked with just the choices that people had made, even those who are off tour then.

Who may see and do what
- Nobody gets in without an invitation.
- Only its owner can change a name, so one person's bill is never relabeled as another's.
- Nobody can take a name that someone else has in the books, apart from an admin added by the
  server's settings, who is always called Admin at first.
- **Everyone in the company** sees the cities, their prices, each person's choice, the rooming lists
  and the line for the lucky room.
- **A performer** makes their own choices. They see their own balance, payments and roommate
  request, and nobody else's. What each guest is charged in a city is on its rooming list.
- **A company manager** invites performers, says who is touring, adds and locks cities, enters rooms
  and guests' dates, bills cities and records payments. They see every bill and request. They may be
  in the cast too.
- **An admin** is a manager who can also give out roles.

## Other rules that a user would notice
- A server holds one tour, and its money is in US dollars.
- Each person needs an address of their own. An invitation can be sent again under the same name,
  and then gives the role that's chosen this time, and puts a performer back on tour.
- A new name, in a rename or an invitation, is refused if someone else in the company has it, on
  tour or not, and even if their account is disabled. Capitals and surrounding spaces make no
  difference. Names that are already alike stay until their owners change them.
- A withdrawn invitation holds its name only while that person has a bed or a payment, even a void
  one. Once someone else has taken the name, no payment can be recorded for the first.
- A performer may also say that they don't need a bed in a city.
- Someone who hasn't answered for a city gets their usual choice, which starts as sharing.
- Choices stay open until the lock, even if the city's dates have passed. A city whose dates have
  passed can be added, to catch up on a tour that has begun.
- A city has one room price, which is per night. If it changes partway through, enter the city twice.
- Only those in a room are charged, whatever they had chosen. Anyone who is given a bed without
  having asked for privacy counts as a sharer.
- A guest stays throughout unless a manager gives them dates on the board. Those follow them to
  another room and through "Suggest again", but aren't saved for someone who isn't at the hotel.
- A room may list more than two sharers. A refusal names the first night that any room is crowded.
- Roommates are those who spend a night in a room together, and not all who are listed in it.
- The sharers' rate is the cost of all their rooms' nights, divided by all their own nights, and
  rounded down to the cent. Leftover cents go one to a night, filling one sharer's nights before the
  next's: fewest nights alone first, then down the rooming list.
- Someone who was off tour at the lock isn't counted or offered a room in that city. If they come
  back, a manager can give them a bed, and the choice that they had at the lock stands.
- Someone who leaves after the lock isn't counted, listed or offered a room there, even once it's
  billed. If they come back they count again, with their locked choice. They may have slept there,
  so a manager can still put them in a room. The board marks them "Off tour", in a room or not, and
  doesn't warn that they have no bed.
- Someone whose invitation is withdrawn keeps any room that's saved, but can't be given a new bed.
- If someone leaves or comes back while an untouched offer is on the screen, it's made afresh. On
  any other open board, a leaver is taken out unless their room was saved, or they were given a room
  or dates by hand.
- The lucky room is only a suggestion. A manager may give it to someone else, or leave several
  sharers alone, and then all the empty beds are spread across the sharers.
- An only sharer is warned that they pay for the whole room, and it doesn't use up their lucky turn.
- A lucky turn counts as soon as that city's rooms are saved. Among those who have had equally few
  turns, the first in line has had the fewest lucky nights, then has waited longest, and then joined
  the company first. Cities whose rooms aren't saved yet may all name the same person.
- Lucky nights count toward that tie even where they made no turn. "Lucky room" marks just a turn. On
  a bill, any other sharer's bed is "Shared", or "Alone" if they never had a roommate there.
- Suggested rooms pair those who asked for each other, and then those who shared in the city before.
- A request for someone who has left the tour shows as "Anyone". It still counts in a city where
  both have beds, and comes back if they do.
- "Suggest again" deals out those who are in any room but a hand-over, among themselves. On an empty
  board, it goes back to those on tour who asked for a bed. Room numbers stay, and so do guests whose
  roommate doesn't change.
- It takes nobody out of a hand-over room for a request, for who shared in the city before, or for
  having left the tour. A manager can still drag them anywhere.
- If a manager changes the board while a suggestion is on its way, it goes by the changed board.
- Rooms that aren't saved aren't kept, so a manager is asked before they leave a changed board.
  "Cancel" leaves without a question.
- The board is dimmed and takes no changes while it saves, or while another screen loads. If the save
  fails, it takes them again. "Save rooms" can't be pressed while a suggestion is on its way.
- The board's warnings scroll if they'd cover more than half of the window. The one about people
  with no bed names up to three, and otherwise counts them.
- The rooming list says how many nights each sharer is alone. The board only does once someone has a
  part stay, and only warns of several lone sharers if they're alone on the same night.
- The hotel's download has a row for each guest, with their dates. A room number that a spreadsheet
  would change, such as 3-12, follows a '. A room with no number is "Unnumbered" and its place in
  the list, so that the hotel can tell who shares.
- A running bill counts only the cities that a manager has billed. Others that have rooms are
  listed as not billed yet.
- A manager can correct a city's price or dates until it's billed, even after the lock. If that would
  leave anyone with no night, or a night outside the stay, it's refused and they're all named.
- A guest's check-in or check-out that was the city's when it was set moves with the city's. Any other
  is their own, and stays put through corrections and saves until a manager sets their dates again.
  It's still shown as their own while it happens to match the city's.
- Stays may overlap. A manager is warned on a city's screen, and in the question before billing it,
  of each other city that shares a night with it and of how many, in check-in order. The day of
  check-out isn't a night. A city that's entered in two parts counts as two lucky turns. A canceled
  city overlaps nothing, so it isn't warned of, and its own screen has no warning.
- To cancel a city that has been billed, a manager reopens it and saves it with nobody in a room. It
  then costs nothing, is nobody's lucky turn and isn't under "To do", and its screen says that it's
  canceled. Saving rooms there brings it back. A city that was never billed can be deleted.
- A manager is reminded to lock a city from 14 days before check-in, and to bill it from check-out.
- Someone who leaves the tour keeps their bill and their lucky turns, and any room that's saved for
  them. Saved rooms never change by themselves.

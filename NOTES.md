# Notes

## Rules that must always hold
Money
- All sharers' nights in a city cost the same, to within a cent, and no sharer pays more per night
  than one who spent fewer nights alone.
- A private guest pays the room's whole price for their own nights, and no night costs more.
- A city's charges add up to exactly what its rooms cost on the nights when someone is in them.
- A performer owes for their own nights in each billed city, and no others, less what they've paid.
- A payment is on its payer's bill and nobody else's, and says who recorded it. It's never edited or
  erased. One that was a mistake is marked void, and stays in view.
- Nobody who has had a bed or a payment drops out of the books.

Cities and their rooms
- Nobody is in two rooms in one city, and no room has more than two people on one night. No
  suggestion breaks this either.
- Nobody pays for privacy unless they asked for it, and anyone who did is their room's only guest.
- A guest's dates are within the city's, and at least a night apart.
- Rooms and their guests' dates are saved as they were entered, and only once the city is locked.
  Saved rooms never change by themselves. A city with no rooms can't be billed.
- A change that the board has taken is never dropped without a word, except by "Cancel".
- Correcting a city and then correcting it back leaves every guest's dates and charge as they were.
- A city that's on the bills doesn't change until a manager reopens it, and one that has ever been
  billed stays on record.
- Each change to a city is added to its history, which is never rewritten.

The lucky room
- Each night that a sharer spends alone is a lucky night, unless no two people ever share a room in
  that city. They make a turn only when they're more than half of the city's nights.
- No suggestion gives a sharer a room of their own while another sharer in its rooms has had fewer
  turns, or gives one to more than one sharer. A city's screen names the same person as the rooms
  that are first offered.
- Nobody who is off tour is offered a room unless a manager has put them in one.

"Suggest again"
- It leaves a hand-over as it is, with its number and its guests in their order, unless one of them
  is due the lucky room, as README.md says. A hand-over is a room on the board, saved or not, that
  lists three or more people, none of whom asked for privacy, and never has more than two on a night.
- Everyone who was in a room then has exactly one bed, and the dates that they had. The one
  exception is a guest outside a hand-over whose bed can't be saved, who is taken out.

Choices
- Only a performer can make their own choice. A manager can't make it for them.
- A choice that the page has taken is never dropped without a word. The last one that's made for a
  city, as a usual choice or as a roommate request is shown at once. It's saved, or else it goes back
  with a notice, as when the lock comes first.
- A city is locked with just the choices that people had made, even those who are off tour then.
  Nobody's choice there changes after that, and a lock can't be undone.

Who may see and do what
- Nobody gets in without an invitation.
- Only its owner can change a name, so one person's bill is never relabeled as another's.
- Nobody can take a name that someone else has in the books, apart from an admin added by the
  server's settings, who is always called Admin at first.
- **Everyone in the company** sees the cities, their prices, each person's choice, the rooming lists
  with each guest's charge, and the line for the lucky room.
- **A performer** sees their own balance, payments and roommate request, and nobody else's.
- **A company manager** invites performers, says who is touring, adds and locks cities, enters rooms
  and guests' dates, bills cities and records payments. They see every bill and request. They may be
  in the cast too.
- **An admin** is a manager who can also give out roles.

## Other rules that a user would notice
People
- Each person needs an address of their own. An invitation can be sent again under the same name,
  and then gives the role that's chosen this time, and puts a performer back on tour.
- A new name, in a rename or an invitation, is refused if someone else in the company has it, on
  tour or not, and even if their account is disabled. Capitals and surrounding spaces make no
  difference. Names that are already alike stay until their owners change them.
- A withdrawn invitation holds its name only while that person has a bed or a payment, even a void
  one. Once someone else has taken the name, no payment can be recorded for the first.

Cities and choices
- A server holds one tour, and its money is in US dollars.
- A performer may also say that they don't need a bed in a city. Someone who hasn't answered gets
  their usual choice, which starts as sharing.
- Choices stay open until the lock, even if the city's dates have passed. A city whose dates have
  passed can be added, to catch up on a tour that has begun.
- A manager is reminded to lock a city from 14 days before check-in, and to bill it from check-out.
- A manager can correct a city's price or dates until it's billed, even after the lock. If that would
  leave anyone with no night, or a night outside the stay, it's refused and they're all named.
- Stays may overlap. A manager is warned on a city's screen, and in the question before billing it,
  of each other city that shares a night with it and of how many, in check-in order. The day of
  check-out isn't a night.
- To cancel a city that has been billed, a manager reopens it and saves it with nobody in a room. It
  then costs nothing, is nobody's lucky turn, overlaps nothing and isn't under "To do", and its screen
  says that it's canceled. Saving rooms there brings it back. A city that was never billed can be
  deleted.

Leaving the tour
- Someone who leaves keeps their bill, their lucky turns and any room that's saved for them.
- Someone who is off tour isn't counted or listed in a city's choices, even once it's billed. If they
  come back, the choice that they had at the lock stands. They count again if they were on tour at
  the lock. Otherwise they aren't offered a room there, but a manager can give them a bed.
- Someone who leaves after the lock may have slept there, so a manager can still put them in a room.
  The board marks them "Off tour", in a room or not, and doesn't warn that they have no bed.
- A bed can't be saved for someone who has no saved room in that city, if their invitation has been
  withdrawn, or if they're off tour now and weren't on tour at the lock.
- If someone leaves or comes back while an untouched offer is on the screen, it's made afresh. On
  any other open board, a leaver is taken out unless their room was saved, or they were given a room
  or dates by hand.
- A request for someone who has left shows as "Anyone". It still counts in a city where both have
  beds, and comes back if they do.

Suggestions
- The lucky room is only a suggestion. A manager may give it to someone else, or leave several
  sharers alone, and then all the empty beds are spread across the sharers.
- A lucky turn counts as soon as that city's rooms are saved, so cities whose rooms aren't saved yet
  may all name the same person. Among those with equal turns and equal lucky nights, counting ones
  that made no turn, the first in line has waited longest, and then joined the company first.
- Suggested rooms pair those who asked for each other, and then those who shared in the city before.
- "Suggest again" deals out those who are in any room but a hand-over, among themselves. On an empty
  board, it goes back to those on tour who asked for a bed. Room numbers stay, and so do guests whose
  roommate doesn't change. If the board changes while it waits, it goes by the changed board.
- It takes nobody out of a hand-over for a request, for who shared in the city before, or for having
  left the tour. A manager can still drag them anywhere.
- A hand-over's guest keeps a bed even if it can't be saved, and even through a press that moves them
  out for a lucky turn. Saving is then refused until a manager takes them out.

The board
- A guest stays throughout unless a manager gives them dates. Those follow them to another room, but
  aren't saved for someone who isn't at the hotel.
- A guest's check-in or check-out that was the city's when it was set moves with the city's. Any other
  is their own, and stays put through corrections and saves until a manager sets their dates again.
  It's still shown as their own while it happens to match the city's.
- A room may list more than two sharers. A refusal names the first night that any room is crowded.
- Rooms that aren't saved aren't kept, so a manager is asked before they leave a changed board,
  except by "Cancel".
- The board is dimmed and takes no changes while it saves, or while another screen loads. If the save
  fails, it takes them again. "Save rooms" can't be pressed while a suggestion is on its way.
- Its warnings scroll if they'd cover more than half of the window. The one about people with no bed
  names up to three, and otherwise counts them. Several lone sharers are only warned of if they're
  alone on the same night.

Charges and lists
- Only those in a room are charged, whatever they had chosen. Anyone who is given a bed without
  having asked for privacy counts as a sharer.
- The sharers' rate is the cost of all their rooms' nights, divided by all their own nights, and
  rounded down to the cent. Leftover cents go one to a night, filling one sharer's nights before the
  next's: fewest nights alone first, then down the rooming list.
- An only sharer is warned that they pay for the whole room.
- Roommates are those who spend a night in a room together, and not all who are listed in it.
- The rooming list says how many nights each sharer is alone. The board only does once someone has a
  date of their own.
- "Lucky room" marks just a turn. On a bill, any other sharer's bed is "Shared", or "Alone" if they
  never had a roommate there.
- A running bill lists a city that has rooms, but isn't billed, as not billed yet.
- The hotel's download has a row for each guest, with their dates. A room number that a spreadsheet
  would change, such as 3-12, follows a '. A room with no number is "Unnumbered" and its place in
  the list, so that the hotel can tell who shares.

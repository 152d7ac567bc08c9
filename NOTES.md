# Notes

## Open questions
None.

## Rules that must always hold
Who may see and do what:
- A **visitor** can only join or sign in, and joins as a **viewer**, who sees the episodes that are out, the airing orders, and their own checklist and guide.
- Only a **writer** sees the whole story, or changes it or how it airs. Only an **admin**, who is a writer too, sees an email address or manages accounts.
- Nobody but me sees or changes my checklist, so writers never learn whether anyone has kept a withdrawn episode.
- An episode is only checked off or unchecked when I ask for that. "Seen all up to here" never checks off one that hasn't aired in my order.

Drafts:
- Outside the writers' room, nothing that anyone is sent depends on a draft that they haven't checked off, not even on whether it exists or has an air date.
- No fact moves from a draft to where a viewer might read it unless the writer agrees. The one exception is an episode that was withdrawn before withdrawals were recorded.

My guide:
- No entry, search result or recap depends on an episode that I haven't checked off, or on a premiere, an airing order or an air date. A character whom I haven't met looks like one who doesn't exist.
- Everyone I've met has one entry, with every fact about them that I've seen. It names the episode of each fact and each disproof, and its card counts its lines.
- Two names share an entry just while they're linked by unmaskings that I've seen, and haven't seen disproved. Two people whom I haven't seen unmasked never share one.
- Only what I've seen disproved is crossed out, and it never returns as fact, on a card or anywhere else, whatever I watch next. Nor does a repeat of it from before the disproof.

What writers save:
- Every fact belongs to one episode that exists, and is about characters who exist. Nobody is unmasked as themselves, and no fact is merged or lost because another says the same.
- A fact only disproves an earlier belief about the same character, and an unmasking only one about its mask. A correction that crossed from one name to another would hint that they're one person.
- No two episodes have the same season and number, and no airing order is given another's name.

## Other rules
The story:
- Its order is by season, then number, then the order in which an episode's facts were written. An edit keeps a fact's place, and a fact that's new to an episode goes at its end.
- An episode or a character can't be deleted while it has facts, nor a belief while a fact has it ticked. No other tie between facts stops an edit, a move or a deletion.
- No two characters have the same name. Names, and the wording of facts, are compared without their case or the spaces around them.
- The sample only loads while there are no episodes or characters, and leaves out an airing order whose name is taken.

What's crossed out:
- **Copies** are facts about one character, in the same wording, that unmask them as the same person or not at all. **Repeats** are copies, or any unmaskings of the same two names, either way round.
- A mask has one face, so an unmasking **replaces** every earlier one of that mask as someone else. One person may have several masks, and a mask behind a mask joins all three names.
- A fact disproves each belief that it ticks or replaces, and every repeat of that belief that comes before the fact. That counts just while I have the episodes of both the fact and that belief checked off, even if the fact is disproved in its turn. Until then, the fact reads as a plain one.
- A repeat that comes after a disproof is **fresh**, and stands until it's disproved itself. That's how a twist says that a belief was right after all.
- If C disproves B and B disproved A, a viewer who skipped B has A crossed out only if C disproves it too.

Entries and searches:
- I meet a character, with their name and portrait, once I've checked off an episode that has a fact about them. A joined entry goes by the name behind the mask, and either name's address opens it. A disproved unmasking is crossed out in the entries of both its names.
- In an entry, and in the preview, copies share a line, except that crossed-out ones have a line apart from those that stand. It has the wording and the place of the first that I've seen, in the story's order. Recaps, and the writers' lists and form, have each copy by itself.
- A line names its copies' episodes, and then those that disprove any of them, each once and in the story's order. After three of the copies' episodes, "and 2 more" (or however many) opens the rest in place. Disproofs are never folded away.
- An episode's recap opens once I've checked it off, and crosses out whatever my other episodes disprove.
- A search finds the entries that have all of its words (up to 20), whatever their case or accents, with matching names first. It looks through every copy, crossed out or not. An unmasking's two names count among that fact's words, and not as the entry's own names.
- A space or punctuation of any language ends a word in a search, and a symbol such as + or an emoji doesn't. In a search with no letter or digit, only a space or an apostrophe does, so "???" can be found.

The fact form and the writers' lists:
- The form offers only facts that will come before this one, and any that it already has ticked. It lists the earlier unmaskings that the fact will cross out, and the copies of a belief that it ticks, if there's more than one.
- A tick calls for the belief's repeats, apart from fresh ones, and for the whole chain of beliefs that it disproved, apart from a replaced face that this fact brings back. It doesn't call for a tick that would cross out a fresh repeat, unless that's in the chain or the fact crosses it out anyway. A writer may still make that tick.
- When a writer ticks a box, and only then, the form ticks the offered boxes that this calls for. Such a tick goes when none of the writer's own calls for it any more, and comes back if a changed field is changed back. A tick that the writer made, or that's saved, stays until they untick it.
- The lists warn of each belief that a fact crosses out or calls for, but doesn't tick or replace, if a viewer of just those two facts' episodes would keep it.
- The lists show every tie on both facts, and count a fact as a twist if it disproves another, ticked or not. Wherever they or the form quote an unmasking, they say who was unmasked as whom.
- Escape, or a click outside a writer's dialog, asks before it discards a change. Cancel doesn't ask.

Premieres:
- An episode is a draft until its premiere, by the server's clock. A new one has none unless its writer gives one, and episodes may come out in any order. The sample's, and those saved before there were premieres, are out with no date.
- Clearing or postponing the premiere of an episode that's out withdraws it. Whoever has checked it off keeps it, with any later edits, until they uncheck it, and isn't told.
- The server saves nothing until the writer agrees, if a change or a new episode releases or withdraws one at once, or if a fact moves from a draft, withdrawn or not, into another episode that's out or withdrawn.
- The writers' room marks a draft, as "Withdrawn" if it has ever been out, and that episode's page then says that viewers may have kept it. Drafts are edited and arranged like any episode. The preview steps through them whatever the air dates, and says when it includes one.
- Times are entered and shown in the reader's own time zone, which each form names.

Airing orders and checklists:
- Once an airing order has been rearranged, even by moving a draft, a new episode goes at its end. Two orders that were saved with one name can each still be arranged, renamed apart or deleted.
- In each order but the story's, an episode airs with its premiere, at a time of its own, or isn't scheduled. That stays with it through any move or renaming. "All below it" covers the episodes that the writer's list showed, drafts included, and one that's added later airs with its premiere.
- Every checklist has the number and title of every episode that's out. One that hasn't aired in my order, and isn't checked off, waits under "Not on here yet", in the order's sequence, with any air date and with its title folded away. I can still open its title, or check it off by itself, and it then takes its usual place.
- An episode that's waiting is never up next, isn't in my total, and doesn't keep me from being caught up.
- "Seen all up to here" checks off the episodes that my list showed down to that one, or none if one has since been withdrawn or deleted. Its Undo unchecks just those that it added.

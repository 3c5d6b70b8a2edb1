THE LAST FERRY

INT. LIGHTHOUSE KITCHEN - DAY

Half of everything is in boxes. MARA (30s) lifts a storm lantern off the dresser, and finds an envelope under it. It says: FOR JUNE. BY HAND.

MARA
Thirty years, Dad, and you couldn't buy a stamp.

She takes the yellow raincoat from his hook, pockets the letter, and leaves the teapot steaming.

EXT. CLIFF PATH - DAY

Fog. Far below, a horn. Mara runs with the lantern swinging, and vaults a fence. The wire rips the raincoat from shoulder to cuff.

MARA
Wait! Wait, you rusty cow!

EXT. JETTY - DUSK

Rain, all at once. JUNE (70s) ties up for the night in a captain's cap. She doesn't turn round.

JUNE
Last crossing's gone.

MARA
I'm not crossing. I'm the post.

She holds out the envelope. A wave bursts over the rail and drenches Mara, oilskin and all. The ferrywoman snatches the letter clear.

INT. BOATHOUSE - NIGHT

Mara drips in the raincoat. June holds the lantern to the envelope, and sees the handwriting.

JUNE
(very quietly)
When?

MARA
Tuesday.

The lamp slips from her fingers and shatters.

INT. LIGHTHOUSE KITCHEN - NIGHT (FLASHBACK)

Last winter. TOBIAS (70s), still in the yellow raincoat, writes by the storm lantern. The keeper seals the letter, and looks at the door for a long time.

TOBIAS
Tomorrow.

INT. BOATHOUSE - NIGHT

A fire in the stove. Mara has dried off, and so has the oilskin. June reads the letter twice, laughs, and feeds it to the flames.

MARA
What did it say?

JUNE
It said yes. He always was slow.

EXT. CLIFF PATH - DAWN

The fog is lifting. Mara climbs in the flapping raincoat, and holds the wire down. June steps over with what's left of the lantern.

INT. LIGHTHOUSE KITCHEN - DAY

Mara puts the raincoat back on its hook. June sets the lantern on the dresser, and hangs her cap beside it.

MARA
You might have kept the letter.

JUNE
I've kept it.

Mara fills the teapot. Then she starts to unpack.

FADE OUT.

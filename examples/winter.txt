2026-11-18: I was back at school and the exam was in a language made of knots. My teacher had the head of a heron and would not give me a pencil.

2026-11-21: The exam again. The corridor to the classroom got longer as I ran, and the teacher was selling oranges at the far end.

2026-11-24: My teeth came loose like piano keys. I put them in an envelope and posted them to the school.

2026-11-28: A dentist on a bicycle chased me down a corridor, asking politely for my teeth.

2026-12-02: Grandmother was in her kitchen peeling oranges, and every peel was a staircase. She said I had got tall for a dead person.

2026-12-05: A train ran across the sea without any rails. I had lost my suitcase, but the conductor accepted a spoon as a ticket.

2026-12-09: The lighthouse was full of bees. My brother climbed the staircase ahead of me, humming, and the sea came up one step behind us.

2026-12-12: I missed the train because my suitcase had put down roots. The conductor waved a ticket at me from every window.

2026-12-15: Snow was falling inside the library. A fox was reshelving the books by smell, and I was ashamed of my wet boots.

2026-12-18: Grandmother's kitchen had floated out to sea. She went on stirring the soup with a long spoon, and told me not to let the moon in.

2026-12-21: A fox asked to borrow my boots. We crossed a field of snow together and left only one set of tracks.

2026-12-24: My brother and I carried a piano up the lighthouse. At the top the lamp was just the moon, screwed in loosely.

2026-12-27: There was a door in my flat that I had never noticed. Behind it was an orchard, and a heron standing in the long grass like an umbrella.

2026-12-29: The library had one book left and it was about my umbrella. The fox read it aloud while the snow settled on us both.

2026-12-31: Bees had built a comb inside the piano, so every chord dripped. My brother played anyway, with honey up to his wrists.

2027-01-02: I found the door again, behind the fridge this time. The orchard was flooded and the heron was wearing my coat.

2027-01-04: Grandmother was keeping the lighthouse now. She had hung my coat over the lamp so that the ships could get some sleep.

2027-01-05: I rowed soup across the harbour to Grandmother, who was waving from the lighthouse with both arms. The moon followed me like a dog.


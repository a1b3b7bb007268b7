// Links to songs that are easy to check by their sound.
export const instruments = ["chime", "handbell", "low bell", "woodblock", "shaker", "bass drum"];

// One squeeze goes round a ring of ten. The players watch everyone, so a bell climbs its scale.
export function ring(players, tempo) {
  const parts = instruments.map((it) => (players.includes(it) ? "1023.0.0" : "0.0.0"));
  return `/?song=10.1.512.0.${tempo}-${parts.join("-")}`;
}

// One chain through four events on each of four processes, as close together as they can come.
export const ladder = "#explore/A:4,B:4,C:4,D:4,B4-A1,C4-B1,D4-C1/802,868,934,1000,574,640,706,772,346,412,478,544,118,184,250,316/fdd7b4bc";

// Returns a function that draws a whole number below a limit. The same seed gives the same numbers.
export function dice(state) {
  return (limit) => {
    state = (Math.imul(state, 1664525) + 1013904223) >>> 0;
    return Math.floor(state / 2 ** 32 * limit);
  };
}

// The answer of a student who follows the chains, but takes an arrow backward between level events.
export function backwardAnswer({ events, lines }, names) {
  const [first, second] = names.map((name) => events.find((event) => event.name === name));
  const isAlongLane = (from, to) => from.name[0] === to.name[0] && from.x <= to.x;
  const reaches = (from, to) =>
    isAlongLane(from, to) || lines.some((arrow) => isAlongLane(from, arrow.from) && reaches(arrow.to, to));

  if (reaches(first, second)) return "Before";
  if (reaches(second, first)) return "After";
  if (first.x !== second.x) return "Concurrent";
  return lines.some((arrow) => reaches(first, arrow.to) && reaches(arrow.from, second)) ? "Before" : "After";
}

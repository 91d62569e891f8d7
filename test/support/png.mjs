import { inflateSync } from "node:zlib";

// Reads one of Chromium's screenshots, which have eight bits a channel and no interlacing. Returns a
// function that gives a pixel's red, green and blue.
export function decodePng(file) {
  const width = file.readUInt32BE(16), height = file.readUInt32BE(20);
  const channels = file[25] === 6 ? 4 : 3, stride = width * channels;
  const chunks = [];
  for (let at = 8; at < file.length; at += file.readUInt32BE(at) + 12) {
    if (file.toString("ascii", at + 4, at + 8) !== "IDAT") continue;
    chunks.push(file.subarray(at + 8, at + 8 + file.readUInt32BE(at)));
  }

  const rows = inflateSync(Buffer.concat(chunks)), pixels = new Uint8Array(height * stride);
  for (let y = 0; y < height; y++) {
    const row = y * (stride + 1);
    for (let x = 0, at = y * stride; x < stride; x++, at++) {
      const left = x >= channels ? pixels[at - channels] : 0;
      const above = y > 0 ? pixels[at - stride] : 0;
      const corner = x >= channels && y > 0 ? pixels[at - stride - channels] : 0;
      pixels[at] = rows[row + 1 + x] + predict(rows[row], left, above, corner);
    }
  }

  return (x, y) => {
    if (x < 0 || x >= width || y < 0 || y >= height) throw new Error(`${x}, ${y} is off the picture`);
    return pixels.subarray(y * stride + x * channels).subarray(0, 3);
  };
}

function predict(filter, left, above, corner) {
  if (filter === 0) return 0;
  if (filter === 1) return left;
  if (filter === 2) return above;
  if (filter === 3) return (left + above) >> 1;
  const miss = (value) => Math.abs(left + above - corner - value);
  if (miss(left) <= miss(above) && miss(left) <= miss(corner)) return left;
  return miss(above) <= miss(corner) ? above : corner;
}

// The saved tank of twenty fish, which the Stet tests use too.
import { readFileSync } from "node:fs";

export const fullTank = JSON.parse(readFileSync("site/src/samples/full_tank.json"));

// Which takeovers get a "leads" line, and when.
import server/scenarios
import ../main { expect_report }
import ../replica { Term }

// The term that a node is leading in, and how much it knows that a majority has stored.
data Standing { leads_in: Term?, committed: Size }

fn standing(node: Node) -> Standing {
  Standing { leads_in: leading_term(node), committed: node.replica().committed }
}

// The takeover that this node has just learned is stored, if it was leading in that term, and what
// it found on the belt.
fn completed_since(setup: Setup, before: Standing, node: Replica) -> (Term, Takeover)? {
  term = try (if node.is_leader() { node.term } else { before.leads_in })
  for at in before.committed..node.committed {
    if node.log[at].term == term and node.log[at].choice is :took_over(_, _) {
      var grader = Grader(setup)
      for entry in node.log[..at + 1] { grader.apply(entry.choice) }
      return (term, try grader.takeovers.last())
    }
  }

  none
}

// The takeovers that the timeline shows at this moment.
fn Shift.shown_now(self) -> List<Takeover> {
  @events.filter_map(((time, event)) => {
    if time == @now and event is :took_over(found) { found } else { none }
  })
}

// Reads the timeline as its reader would, who knows nothing of terms or logs.
fn expect_no_false_leader(events: [(Duration, Event)]) {
  var down = Set<NodeId>(), last_shown_at = 0s
  for (time, event) in events {
    match event {
      :crashed(id) => _ = down.add(id)
      :restarted(id) => _ = down.swap_remove(id)
      :cut_off(_, _) => {}
      :took_over(found) => {
        expect not down.has(found.node)
        expect time > last_shown_at
        last_shown_at = time
      }
    }
  }
}

// Hands one node's message to another, and returns the reply without delivering it.
fn Shift.reply_to(edit self, from: NodeId, to: NodeId) -> Message {
  message = @nodes[from].replica().message_for(to) else panic("a follower has nothing to say")
  :running(controller) = edit @nodes[to] else panic("the node is down")
  controller.receive(message) else panic("no reply")
}

// Elects a node, and has its voter store the takeover. Returns the reply that would complete it.
fn Shift.begin_takeover(edit self, id: NodeId, voter: NodeId) -> Message {
  @now += 1s
  @tick(id)
  loop {
    reply = @reply_to(id, voter)
    if reply.body is :stored(_) { return reply }
    @deliver_message(reply)
  }
}

// Node 0 began a takeover, and then node 1 did. These messages are still on their way.
type Late =
  | stored_0  // Tells node 0 that its takeover is stored.
  | stored_1  // Tells node 1 the same.
  | depose_0  // Tells node 0 of node 1's term.

// Delivers each list of messages at one moment, and returns who is said to lead at each.
fn leaders_shown(moments: List<List<Late>>) -> List<List<NodeId>> {
  var shift = Shift(Plan { fruit: 0, crashes: 0 })
  stored_0 = shift.begin_takeover(0, 1)
  stored_1 = shift.begin_takeover(1, 2)
  depose_0 = shift.nodes[1].replica().message_for(0) else panic("a leader always has a message")

  var shown = List<List<NodeId>>()
  for arrivals in moments {
    shift.now += time_per_step
    for late in arrivals {
      shift.deliver_message(match late {
        :stored_0 => stored_0
        :stored_1 => stored_1
        :depose_0 => depose_0
      })
    }

    shift.note_takeovers()
    shown.push(shift.shown_now().map(found => found.node))
  }

  shown
}

// In any shift

// There's little fruit, so that faults come close together and interrupt takeovers.
test "whatever fails, a takeover is shown just when its own node completes it" (draw: Draw) {
  var shift = Shift(Plan {
    ..draw.plan(fruit: 20),
    lanes: 10,
    crashes: u16(3 * draw.crashes),
    partitions: u16(2 * draw.partitions),
  })

  var shown_term: Term = 0
  while not shift.is_over() {
    before = shift.nodes.map(standing)
    shift.step()

    // Of those that were completed at this moment, the latest is due, unless it's out of date.
    var due = List<Takeover>()
    for id, node in shift.nodes {
      if completed_since(shift.setup, before[id], node.replica()) is some((term, found))
          and term > shown_term {
        expect found.node == id
        (shown_term, due) = (term, [found])
      }
    }

    expect shift.shown_now() == due
  }

  expect shown_term > 0
  expect_no_false_leader(shift.events)
}

// When two takeovers race

test "a takeover that's completed before its successor's is shown, and only once" {
  expect leaders_shown([[:stored_0], [:stored_0], [:stored_1]]) == [[0], [], [1]]
}

test "a takeover is shown even if its node steps down within the same moment" {
  expect leaders_shown([[:stored_0, :depose_0], [:stored_1]]) == [[0], [1]]
}

test "a node that steps down before it learns that its takeover is stored gets no line" {
  expect leaders_shown([[:depose_0, :stored_0], [:stored_1]]) == [[], [1]]
}

test "an earlier takeover isn't shown after a later one" {
  expect leaders_shown([[:stored_1], [:stored_0]]) == [[1], []]
}

test "of two takeovers that are completed at one moment, only the later is shown" {
  expect leaders_shown([[:stored_0, :stored_1], []]) == [[1], []]
  expect leaders_shown([[:stored_1, :stored_0], []]) == [[1], []]
}

// In the printed report

test "a lone node's takeover is shown, even if it crashes at that moment" with scenarios {
  expected = """
    0.44s: node 1 leads, with 0 fruit bound for cartons (0 past the gate)
    2.10s: node 1 crashes
    7.86s: node 1 restarts
    8.30s: node 1 leads, with 1 fruit bound for cartons (1 past the gate)
    8.30s: node 1 crashes
    12.39s: node 1 restarts
    12.89s: node 1 leads, with 1 fruit bound for cartons (1 past the gate)

    carton 1-1: size 14, 1 fruit, 265 g
      #1:265g
    carton 8-1: size 18, 1 fruit, 222 g
      #3:222g
    carton 9-1: size 16, 1 fruit, 236 g
      #2:236g

    Shipped 3 of 3 fruit in 35.06s. Cartons: 0 full, 3 short. Extra laps: 6.

    """
  expect_report("--fruit 3 --nodes 1 --crashes 2", expected)
}

test "two attempts in a row that end in a crash get no lines" with scenarios {
  expected = """
    0.56s: node 2 crashes
    0.57s: node 3 crashes
    2.55s: node 2 restarts
    2.60s: node 1 crashes
    3.51s: node 1 restarts
    4.92s: node 1 leads, with 0 fruit bound for cartons (0 past the gate)
    5.15s: node 3 restarts

    carton 2-1: size 20, 1 fruit, 190 g
      #3:190g
    carton 6-1: size 16, 1 fruit, 254 g
      #1:254g
    carton 10-1: size 12, 1 fruit, 332 g
      #2:332g

    Shipped 3 of 3 fruit in 29.15s. Cartons: 0 full, 3 short. Extra laps: 3.

    """
  expect_report("--fruit 3 --seed 12", expected)
}

test "an attempt gets no line though its node is running again by then" with scenarios {
  expected = """
    0.55s: node 1 crashes
    0.56s: node 2 crashes
    1.19s: node 1 restarts
    1.44s: node 3 leads, with 0 fruit bound for cartons (0 past the gate)
    2.60s: node 3 crashes
    3.08s: node 2 restarts
    3.34s: node 1 leads, with 1 fruit bound for cartons (0 past the gate)
    5.57s: node 3 restarts

    carton 5-1: size 16, 1 fruit, 254 g
      #1:254g
    carton 4-1: size 24, 2 fruit, 317 g
      #2:151g #3:166g

    Shipped 3 of 3 fruit in 28.04s. Cartons: 0 full, 2 short. Extra laps: 2.

    """
  expect_report("--fruit 3 --seed 22", expected)
}

test "an attempt that a blackout ends gets no line" with scenarios {
  expected = """
    0.56s: node 3 leads, with 0 fruit bound for cartons (0 past the gate)
    2.20s: node 1 crashes
    2.20s: node 2 crashes
    2.20s: node 3 crashes
    5.88s: node 2 restarts
    6.29s: node 1 restarts
    6.50s: node 1 crashes
    6.50s: node 2 crashes
    6.97s: node 1 restarts
    7.07s: node 2 restarts
    7.57s: node 3 restarts
    8.23s: node 1 leads, with 2 fruit bound for cartons (2 past the gate)

    carton 3-1: size 14, 1 fruit, 265 g
      #1:265g
    carton 2-1: size 16, 1 fruit, 236 g
      #2:236g
    carton 8-1: size 18, 1 fruit, 222 g
      #3:222g

    Shipped 3 of 3 fruit in 28.16s. Cartons: 0 full, 3 short. Extra laps: 3.

    """
  expect_report("--fruit 3 --crashes 0 --blackouts 2", expected)
}

test "an attempt that a successor ends gets no line" with scenarios {
  expected = """
    0.65s: node 1 leads, with 0 fruit bound for cartons (0 past the gate)
    3.00s: node 1 is cut off for 3.13s
    3.70s: node 2 leads, with 6 fruit bound for cartons (0 past the gate)
    4.90s: node 2 is cut off for 1.95s
    6.80s: node 1 is cut off for 1.53s
    7.30s: node 2 is cut off for 4.00s
    7.33s: node 2 leads, with 15 fruit bound for cartons (6 past the gate)
    9.08s: node 1 leads, with 3 fruit bound for cartons (3 past the gate)

    carton 2-1: size 24, 3 fruit, 462 g
      #13:132g #16:178g #27:152g
    carton 8-1: size 18, 3 fruit, 634 g
      #2:214g #3:207g #24:213g
    carton 4-1: size 12, 2 fruit, 615 g
      #23:301g #9:314g
    carton 1-1: size 14, 9 fruit, 2493 g
      #6:260g #10:266g #11:298g #14:272g #20:281g #21:264g #26:281g #8:272g #29:299g
    carton 6-1: size 16, 10 fruit, 2428 g
      #5:239g #7:238g #12:239g #17:235g #18:251g #19:254g #22:250g #25:247g #1:241g #28:234g
    carton 10-1: size 20, 3 fruit, 577 g
      #4:195g #15:196g #30:186g

    Shipped 30 of 30 fruit in 33.16s. Cartons: 0 full, 6 short. Extra laps: 6.

    """
  expect_report("--fruit 30 --crashes 0 --partitions 4 --seed 76", expected)
}

test "a node that crashes before its takeover is stored isn't said to lead" with scenarios {
  expected = """
    0.60s: node 3 leads, with 0 fruit bound for cartons (0 past the gate)
    28.50s: node 3 crashes
    29.20s: node 3 restarts
    29.30s: node 1 crashes
    29.91s: node 2 leads, with 17 fruit bound for cartons (6 past the gate)
    33.73s: node 1 restarts
    33.90s: node 3 crashes
    38.67s: node 3 restarts

    carton 6-1: size 14, 14 fruit, 3939 g
      #14:275g #20:282g #21:261g #22:287g #25:267g #28:297g #30:281g #32:269g #33:283g #35:290g #36:270g #38:294g #48:288g #49:295g
    carton 10-1: size 16, 16 fruit, 3893 g
      #4:247g #7:249g #8:237g #16:257g #19:241g #26:241g #31:238g #34:238g #39:259g #47:237g #50:238g #51:246g #2:240g #3:253g #54:238g #56:234g
    carton 8-1: size 12, 12 fruit, 3825 g
      #1:313g #6:314g #11:303g #15:327g #27:339g #37:317g #42:336g #45:304g #46:337g #52:324g #75:310g #78:301g
    carton 2-1: size 16, 16 fruit, 3915 g
      #57:240g #10:235g #62:254g #64:239g #68:231g #70:252g #73:247g #87:245g #89:251g #92:237g #93:240g #96:244g #97:254g #98:235g #101:255g #108:256g
    carton 3-1: size 14, 14 fruit, 3838 g
      #55:269g #58:288g #59:286g #66:273g #69:265g #71:279g #74:295g #29:270g #81:263g #88:273g #90:274g #100:261g #107:278g #115:264g
    carton 9-1: size 18, 18 fruit, 3901 g
      #9:225g #13:226g #17:209g #23:209g #43:210g #44:210g #53:217g #60:218g #61:214g #63:213g #65:224g #79:216g #80:219g #94:221g #102:207g #104:227g #110:218g #111:218g
    carton 5-1: size 16, 16 fruit, 3865 g
      #109:230g #112:248g #116:234g #117:230g #118:258g #124:240g #125:244g #83:258g #130:251g #135:235g #138:256g #148:236g #149:238g #153:233g #174:240g #187:234g
    carton 10-2: size 14, 14 fruit, 3906 g
      #121:292g #123:287g #126:287g #129:273g #131:260g #140:279g #141:279g #142:265g #144:263g #146:295g #163:288g #165:285g #152:275g #155:278g
    carton 1-1: size 20, 20 fruit, 3882 g
      #40:202g #72:200g #77:190g #86:187g #91:193g #95:196g #105:188g #106:193g #132:186g #136:193g #150:199g #156:188g #159:204g #160:186g #198:204g #208:197g #210:194g #213:191g #214:201g #170:190g
    carton 4-1: size 12, 12 fruit, 3750 g
      #82:306g #84:333g #99:304g #103:303g #133:307g #151:311g #154:308g #157:302g #171:332g #175:307g #161:313g #162:324g
    carton 6-2: size 18, 18 fruit, 3932 g
      #113:221g #114:214g #119:228g #120:214g #127:217g #128:228g #134:219g #139:219g #143:222g #145:206g #166:228g #168:219g #205:213g #215:214g #216:209g #180:216g #182:229g #233:216g
    carton 8-2: size 14, 14 fruit, 3803 g
      #167:265g #191:269g #195:275g #196:272g #200:271g #209:281g #169:289g #176:268g #179:266g #181:269g #183:270g #223:275g #227:260g #228:273g
    carton 2-2: size 16, 16 fruit, 3899 g
      #188:248g #189:246g #190:236g #194:233g #204:258g #217:238g #218:237g #219:244g #177:255g #229:252g #231:240g #232:241g #235:243g #239:253g #244:244g #221:231g
    carton 7-1: size 24, 24 fruit, 3950 g
      #5:149g #12:183g #18:154g #24:152g #41:160g #67:182g #76:166g #85:180g #122:167g #137:155g #147:173g #164:175g #172:167g #173:167g #193:143g #197:158g #199:177g #201:171g #203:175g #206:140g #207:156g #211:160g #212:174g #158:166g
    carton 3-2: size 12, 12 fruit, 3878 g
      #192:347g #202:335g #178:304g #225:323g #226:322g #236:331g #245:348g #248:317g #258:312g #260:303g #265:305g #267:331g
    carton 10-3: size 14, 14 fruit, 3851 g
      #249:260g #250:270g #251:290g #252:285g #253:273g #185:270g #264:268g #268:281g #271:271g #230:273g #274:285g #276:274g #287:281g #289:270g
    carton 9-2: size 20, 5 fruit, 980 g
      #220:199g #224:185g #242:199g #243:204g #255:193g
    carton 5-2: size 24, 14 fruit, 2264 g
      #184:174g #186:162g #222:156g #234:161g #246:181g #247:164g #256:160g #257:152g #270:141g #273:174g #277:168g #278:145g #279:178g #280:148g
    carton 1-2: size 16, 9 fruit, 2171 g
      #262:242g #266:251g #269:231g #281:231g #282:246g #284:251g #286:231g #294:251g #296:237g
    carton 6-3: size 12, 5 fruit, 1595 g
      #283:302g #285:301g #293:315g #299:340g #300:337g
    carton 8-3: size 14, 3 fruit, 804 g
      #291:262g #292:280g #297:262g
    carton 4-2: size 18, 14 fruit, 3047 g
      #238:223g #240:226g #241:217g #254:229g #259:226g #261:207g #263:222g #272:229g #275:206g #237:215g #290:229g #295:205g #298:208g #288:205g

    Shipped 300 of 300 fruit in 73.03s. Cartons: 16 full, 6 short. Extra laps: 29.

    """
  expect_report("--seed 157", expected)
}

test "a node that leads again gets no line for its earlier attempt" with scenarios {
  expected = """
    0.55s: node 3 crashes
    1.09s: node 2 leads, with 0 fruit bound for cartons (0 past the gate)
    2.71s: node 3 restarts
    4.90s: node 2 crashes
    5.41s: node 1 leads, with 14 fruit bound for cartons (3 past the gate)
    5.50s: node 1 crashes
    6.30s: node 2 restarts
    6.40s: node 3 crashes
    7.01s: node 3 restarts
    7.87s: node 3 leads, with 15 fruit bound for cartons (12 past the gate)
    10.64s: node 1 restarts
    17.70s: node 3 crashes
    18.18s: node 1 leads, with 22 fruit bound for cartons (1 past the gate)
    19.08s: node 3 restarts
    22.10s: node 1 crashes
    22.59s: node 2 leads, with 15 fruit bound for cartons (8 past the gate)
    25.40s: node 1 restarts
    33.20s: node 2 crashes
    33.83s: node 2 restarts
    33.87s: node 3 leads, with 19 fruit bound for cartons (4 past the gate)
    38.90s: node 3 crashes
    39.41s: node 2 leads, with 24 fruit bound for cartons (6 past the gate)
    44.63s: node 3 restarts
    47.30s: node 2 crashes
    47.90s: node 1 crashes
    48.32s: node 2 restarts
    49.17s: node 2 leads, with 18 fruit bound for cartons (13 past the gate)
    49.28s: node 1 restarts

    carton 5-1: size 14, 14 fruit, 3857 g
      #1:265g #5:287g #40:299g #41:265g #43:267g #45:264g #49:264g #50:269g #8:294g #57:286g #14:267g #25:281g #68:273g #30:276g
    carton 10-1: size 18, 18 fruit, 3981 g
      #16:228g #17:220g #44:219g #46:220g #3:222g #56:224g #58:221g #60:207g #61:229g #62:221g #18:228g #20:224g #23:212g #26:223g #29:228g #36:217g #75:210g #79:228g
    carton 9-1: size 16, 16 fruit, 3887 g
      #2:236g #22:254g #42:241g #12:235g #64:248g #19:249g #24:242g #28:256g #38:230g #70:256g #71:231g #73:238g #76:236g #78:243g #83:256g #11:236g
    carton 1-1: size 12, 12 fruit, 3800 g
      #6:339g #7:307g #47:302g #48:312g #53:307g #59:303g #15:322g #27:335g #72:318g #74:336g #98:315g #105:304g
    carton 3-1: size 14, 14 fruit, 3902 g
      #31:274g #32:278g #33:295g #34:284g #35:288g #39:268g #77:299g #85:270g #89:271g #90:273g #103:283g #107:287g #109:272g #111:260g
    carton 5-2: size 14, 14 fruit, 3861 g
      #116:290g #120:290g #122:266g #126:261g #129:267g #130:277g #135:283g #136:276g #137:271g #143:290g #144:278g #150:286g #151:263g #155:263g
    carton 2-1: size 18, 18 fruit, 3914 g
      #80:214g #81:220g #91:228g #92:222g #106:214g #112:210g #115:226g #134:207g #138:207g #93:219g #140:222g #142:209g #146:227g #147:224g #149:226g #161:214g #163:217g #169:208g
    carton 8-1: size 16, 16 fruit, 3883 g
      #84:233g #86:246g #87:232g #88:243g #101:250g #117:232g #118:253g #128:257g #139:245g #96:238g #102:231g #154:250g #157:232g #113:239g #165:245g #167:257g
    carton 6-1: size 24, 24 fruit, 3991 g
      #4:179g #10:142g #51:153g #54:172g #55:182g #21:141g #66:159g #69:153g #100:184g #104:184g #114:143g #131:181g #132:174g #133:166g #94:160g #95:165g #148:163g #159:169g #160:155g #164:159g #166:164g #168:180g #121:184g #125:179g
    carton 10-2: size 14, 14 fruit, 3862 g
      #162:291g #124:293g #174:279g #181:262g #182:280g #186:260g #190:290g #200:262g #205:278g #207:261g #210:281g #211:285g #214:273g #216:267g
    carton 7-1: size 20, 20 fruit, 3912 g
      #52:192g #9:192g #13:197g #63:186g #65:203g #67:199g #37:203g #82:203g #97:191g #99:193g #119:203g #127:201g #141:192g #152:193g #156:197g #158:189g #171:201g #185:194g #208:191g #209:192g
    carton 5-3: size 14, 14 fruit, 3895 g
      #221:286g #176:282g #177:281g #226:282g #228:278g #230:274g #236:283g #145:286g #153:298g #241:265g #242:263g #247:295g #251:262g #252:260g
    carton 1-2: size 16, 16 fruit, 3953 g
      #170:253g #173:256g #175:253g #191:251g #192:230g #198:243g #201:256g #203:253g #204:232g #206:230g #212:256g #213:250g #222:232g #223:257g #237:243g #227:258g
    carton 4-1: size 12, 12 fruit, 3827 g
      #108:305g #110:322g #179:340g #188:327g #202:333g #219:331g #220:328g #225:300g #238:301g #245:322g #249:303g #268:315g
    carton 9-2: size 18, 18 fruit, 3914 g
      #123:227g #172:228g #178:209g #180:226g #183:209g #187:213g #193:219g #199:214g #217:213g #218:219g #229:225g #239:212g #240:224g #195:224g #244:208g #248:220g #258:212g #215:212g
    carton 2-2: size 16, 16 fruit, 3876 g
      #194:240g #196:234g #197:243g #243:235g #246:242g #256:233g #263:232g #267:258g #269:233g #271:242g #275:253g #276:250g #232:244g #235:249g #295:247g #296:241g
    carton 8-2: size 20, 7 fruit, 1349 g
      #250:188g #257:195g #261:199g #265:186g #270:202g #234:187g #274:192g
    carton 3-2: size 24, 13 fruit, 2161 g
      #189:157g #224:138g #231:157g #184:170g #254:143g #264:179g #273:166g #279:178g #281:183g #283:155g #284:182g #285:171g #286:182g
    carton 5-4: size 16, 2 fruit, 504 g
      #297:252g #300:252g
    carton 10-3: size 18, 7 fruit, 1515 g
      #277:220g #282:208g #262:216g #233:214g #287:216g #290:213g #291:228g
    carton 6-2: size 14, 10 fruit, 2756 g
      #253:260g #255:288g #259:287g #260:271g #266:269g #272:266g #278:261g #288:296g #292:280g #293:278g
    carton 7-2: size 12, 5 fruit, 1576 g
      #280:337g #299:306g #289:300g #294:327g #298:306g

    Shipped 300 of 300 fruit in 75.04s. Cartons: 16 full, 6 short. Extra laps: 81.

    """
  expect_report("--crashes 10", expected)
}

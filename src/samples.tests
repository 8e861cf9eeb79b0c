// Puzzles as they were first printed. People may have these on paper, so the maker has to go on
// making them: if it doesn't, mend the maker and leave these alone.
import random
import ./grid { Square, Squares }
import ./maker { Made, Order }
import ./model
import ./poses { Block, Pose }
import ./puzzle { Mold }
import ./solver { Grade }

// The arrows and the picture are as `model.read_mold` reads them.
pub data Sample { order: Order, is_mirrored: Bool, arrows: Text, picture: Text }

pub fn Sample.mold(self) -> Mold {
  (puzzle, pieces) = model.read_mold(@picture, @arrows)
  Mold.of(puzzle, pieces) else panic("the sample doesn't come apart")
}

pub fn Sample.block(self) -> Block {
  rows = @picture.lines()
  x = rows.filter_map(row => row.find('#')).min() else panic("there's no buffalo")
  y = rows.find_where(row => row.has('#')) else panic("there's no buffalo")
  (width, height) = (rows[0].size, rows.size)
  Block { pose: @order.pose, is_mirrored: @is_mirrored, corner: Square { x, y }, width, height }
}

// The same as `maker.make(@order)`, without the long search.
pub fn Sample.made(self) -> Made {
  Made.of(@order, @block(), @mold()) else panic("the sample is unfit")
}

// Marks about this share of each piece's squares, whether or not they're joined up.
pub fn right_marks(pieces: [Squares], share: F64, edit rng: random.Rng) -> List<Squares> {
  pieces.map(piece => Squares.of(piece.list().filter(_ => rng.chance(share))))
}

fn for_order(order: Order) -> Sample {
  all.first_where(sample => sample.order == order) else panic("{order} has no sample")
}

pub fn named(number: Int, grade: Grade, pose: Pose) -> Sample {
  for_order(Order { number, grade, pose })
}

// Runs the test once for each sample. It chooses among their orders, so a failure names its puzzle.
pub fn each_one() -> Sample { for_order(each(all.map(sample => sample.order))) }

// The most crowded answer page that has been found.
pub fn most_crowded() -> Sample { named(1041, :hard, :standing) }

pub fn with_later_clay() -> Sample { named(570, :medium, :resting) }

test "a medium sample needs the clay that only later pieces can get" {
  expect with_later_clay().made().working.steps.any(step => step.reason is :behind_later_clay)
}

// No. 1 of each grade and pose, and the two rare ones above, in any order.
const all: List<Sample> = [
  Sample {
    order: Order { number: 1, grade: :easy, pose: :standing },
    is_mirrored: false,
    arrows: "^>^><<><^<^vv<>",
    picture: """
      IiiikkKaaabb
      i#iik#kAogcb
      h#####ooogcb
      Hh###oOGggCB
      ffF#######dd
      fff########d
      Nnn########d
      eEe##lll##Dd
      eee##lll##mm
      eejJjjjLmmmM
      """,
  },
  Sample {
    order: Order { number: 1, grade: :easy, pose: :walking },
    is_mirrored: false,
    arrows: "><^^v<>v>vv^v>>",
    picture: """
      lllGggdddDccc
      Jll##OooodcCH
      jl##NnniiiIch
      jL#########ch
      j###########h
      j##m########h
      jmmM##kkk##aa
      bbbf##kkE##aa
      bbBFfKkkeeeaA
      """,
  },
  Sample {
    order: Order { number: 1, grade: :easy, pose: :resting },
    is_mirrored: true,
    arrows: "v>>v<^<<>><^^v><",
    picture: """
      kkkkKmmmJjjb
      kLlllm#Mmm#b
      llllPp#####b
      DgHhhpp###Bb
      dgg######oof
      dG#######oof
      d#########Of
      d####nn###iF
      ddEeeenNAaiI
      dcCcccaaaaaa
      """,
  },
  Sample {
    order: Order { number: 1, grade: :easy, pose: :sleeping },
    is_mirrored: true,
    arrows: "<<<^^>vv><v>",
    picture: """
      ccccceEdddf
      cC####eddDF
      c######dd#f
      j#########f
      j########ff
      J#########f
      A###kk###if
      a#llhkKgGIi
      a##LhhHgggi
      aaabbbbbbBi
      """,
  },
  Sample {
    order: Order { number: 1, grade: :medium, pose: :standing },
    is_mirrored: true,
    arrows: "v<<>><><<^><^vvv<",
    picture: """
      ccffFIjjJmmm
      ciiiii#mmM#d
      clQqqq#####D
      clllLqq###kd
      cC#######nkk
      c########NnK
      c########eEa
      bb##pPp##eaa
      bb##opp##eAa
      bbbhoggeeeaa
      bBHhoOgggGaa
      """,
  },
  Sample {
    order: Order { number: 1, grade: :medium, pose: :walking },
    is_mirrored: true,
    arrows: "<>>^v><>^>v<v>v<<",
    picture: """
      dddliiiffFfCc
      ddDlLIqq##fcc
      pppPpQqqq##cc
      pp#########nn
      p###########N
      A########o##K
      aG##mmm##oOkk
      ag##Mmm##kkkk
      egeemJjjjbbbB
      eeeEeHhhbbbbb
      """,
  },
  Sample {
    order: Order { number: 1, grade: :medium, pose: :resting },
    is_mirrored: false,
    arrows: "v^^^vv<>><v><<^v",
    picture: """
      cccCBbbdddOo
      G#ccb#dddDoo
      g#####LddHhf
      gm###lllllhf
      gMm######hhF
      gjJ#######hf
      gj#########f
      Nn###pP####f
      nnAappkKkkEf
      nnaaiiiiiIee
      nnaaiieeeeee
      """,
  },
  Sample {
    order: Order { number: 1, grade: :medium, pose: :sleeping },
    is_mirrored: false,
    arrows: "^^^<vvv>v<<^><",
    picture: """
      bbbbccccaaA
      BLlbC####aa
      k#lb######h
      k#########h
      kk########h
      k#########h
      kK###Ii###h
      JjjjjGinn#h
      dddDjgiN##H
      dddjjgEnnMm
      ddFfffeenmm
      """,
  },
  Sample {
    order: Order { number: 1, grade: :hard, pose: :standing },
    is_mirrored: false,
    arrows: ">v<^>v<vv^>v^v>^v",
    picture: """
      gdddddkKkaaaa
      gg#ddD#paaaaA
      gg#####pPojJM
      ggl###ooOoojm
      gill#######mm
      gifL########m
      Giff########m
      cIfF##qNn##ee
      ccCB##qnn##Ee
      cccbQqqneeeee
      cccbbqhhhhhhH
      """,
  },
  Sample {
    order: Order { number: 1, grade: :hard, pose: :walking },
    is_mirrored: true,
    arrows: "<>v>vv>^^v<v<v",
    picture: """
      aAHhhhdddddddd
      aiIhhhhKk##Ddd
      aiiihhhkkk##gg
      amM#########gg
      am###########g
      am########N##G
      eec##lLl##nngg
      Ecc##Jjl##nBbb
      CccffFjlllnbbb
      ccccffjllbbbbb
      """,
  },
  Sample {
    order: Order { number: 1, grade: :hard, pose: :resting },
    is_mirrored: false,
    arrows: ">>^v^^>>^>^^v<><v>",
    picture: """
      eeeeiIFCcclgg
      e#eii#fffLlgg
      e#####OffHhgb
      ep###ooofhggb
      epp######hGBb
      EpP#######rrb
      ed#########ra
      kD###qq####ra
      KdnnqqqqqQRra
      kdNndMJjjjjaA
      dddddmmmmmmaa
      """,
  },
  Sample {
    order: Order { number: 1, grade: :hard, pose: :sleeping },
    is_mirrored: false,
    arrows: "^v^v<v<>v<<<^<",
    picture: """
      cggggGaaaaaa
      cgmmmm####aa
      Cl#Mm######a
      cl#########A
      Lll########H
      ll#########h
      jjj###fF###h
      jIiiiiffkk#h
      JiiiiffdK##h
      bbbbBeeDnnNh
      bbbbbEeddnnh
      """,
  },
  Sample {
    order: Order { number: 1041, grade: :hard, pose: :standing },
    is_mirrored: false,
    arrows: "v^vv<<^<><<^^>>>",
    picture: """
      jMmmmmmGbbbgg
      j#mmm#NgBgggg
      J#####ngggIii
      jK###nnLlllli
      jkk#######llp
      ffk########pp
      Ffk########pp
      fHk##Ccc##ppp
      ehh##cAc##DpP
      eeeeocacddddd
      EOooocacddddd
      """,
  },
  Sample {
    order: Order { number: 570, grade: :medium, pose: :resting },
    is_mirrored: false,
    arrows: ">>v><>^^>v>^>^<>",
    picture: """
      lLlNnnnndddb
      l#lnn#nnmhDb
      l#####MmmhHb
      lo###mmmmiIB
      lOo######iig
      loo#######ig
      Eo#########g
      eo###jc####G
      eeejJjccppPg
      kkkfffcaaaaa
      KFffffcccCaA
      """,
  },
  Sample {
    order: Order { number: 1, grade: :easy, pose: :curled },
    is_mirrored: true,
    arrows: "^<>>vv<<>vv>",
    picture: """
      hhhlllLllaaa
      hhH####llccA
      Gh########cC
      g########ccc
      g#########ii
      g#########iI
      g##########D
      bb###fj##kKd
      bBfffFjjkkdd
      bbbeeeEjjjJd
      """,
  },
  Sample {
    order: Order { number: 1, grade: :medium, pose: :curled },
    is_mirrored: true,
    arrows: "^<<v<>^vv^vvv>",
    picture: """
      ggGjjjjjjaaa
      Igg####jjJAa
      ig########aa
      i########ffa
      C#########fF
      c#########ff
      c##########f
      Ee###kk##nnl
      eMmmddkkKnhl
      eeeeddDhhNhL
      bbBbbbdhhhhH
      """,
  },
  Sample {
    order: Order { number: 1, grade: :hard, pose: :curled },
    is_mirrored: false,
    arrows: "><^v^<>><vv><<",
    picture: """
      BccccfffffFfl
      beeCcf####Lll
      bNE########ll
      bnnn########l
      bbb#########l
      bmm#########l
      dm##########a
      dmMJ##jk###Aa
      dDjjjjjkhhHGa
      ddiiiiIkkkKgg
      dddiiiikkgggg
      """,
  },
]

// The masks' artwork. Each is drawn round the origin, and fits a box of 120 by 136.
import ../rules/masks { Mask }

const oval = "M-40-36Q0-52 40-36C46 10 28 54 0 54S-46 10-40-36Z"
const heart = "M0-36C14-62 52-54 48-14C45 18 20 44 0 57C-20 44-45 18-48-14C-52-54-14-62 0-36Z"
const shaded_cheek = "M40-36C46 10 28 54 0 54C22 42 36 4 30-39Z"

pub view Face(mask: Mask) {
  <g class="face mask-{mask.name}">
    <path class="crest" d={crest(mask)}/>
    <path class="shell" d={if mask == :love { heart } else { oval }}/>
    if mask != :love { <path class="shade" d={shaded_cheek}/> }
    <path class="nose" d="M-1-2L-5 10Q0 13 5 10"/>
    <path class="holes" d="{eyes(mask)}{mouth(mask)}"/>
    <path class="brows" d={brows(mask)}/>
    match mask {
      :rage => <path class="glint" d="M-14 23l4 9 4-11ZM14 23l-4 9-4-11Z"/>
      :mischief => <path class="glint" d="M17-10a3 3 0 1 0 6 0 3 3 0 1 0-6 0"/>
      :fright => <path
        class="glint"
        d="M-20-9a3 3 0 1 0 6 0 3 3 0 1 0-6 0M14-9a3 3 0 1 0 6 0 3 3 0 1 0-6 0"
      />
      :grief => <path class="glint" d="M-24 2q-9 16 0 16t0-16M24 3q-7 12 0 12t0-12"/>
      :slumber => <path
        class="glint"
        d="M-43-39Q0-56 43-39v9Q0-46-43-30ZM44-22a7 7 0 1 0 14 0 7 7 0 1 0-14 0"
      />
      :joy | :love => <path
        class="blush"
        d="M-35 8a7 5 0 1 0 14 0 7 5 0 1 0-14 0M21 8a7 5 0 1 0 14 0 7 5 0 1 0-14 0"
      />
    }
  </g>
}

// What stands behind the face, so that each mask has its own outline as well as its own color.
table crest(mask: Mask) -> Str {
  :rage     => "M-38-28Q-58-48-44-74Q-40-52-18-42ZM38-28Q58-48 44-74Q40-52 18-42Z"
  :mischief => "M-38-30Q-44-48-58-40Q-46-72-14-48Q-12-66 0-76Q12-66 14-48Q46-72 58-40Q44-48 38-30Z"
  :joy      => "M-40-16L-58-30-43-37-50-57-30-52-26-71-11-58 0-76 11-58 26-71 30-52 50-57 43-37 58-30 40-16Z"
  :fright   => "M-32-36L-36-66-22-46-19-74-8-48 0-77 8-48 19-74 22-46 36-66 32-36Z"
  :grief    => "M-54 46Q-46 20-50-20Q-50-62 0-62T50-20Q46 20 54 46Q38 50 28 30H-28Q-38 50-54 46Z"
  :slumber  => "M-40-36Q-28-76 14-72Q50-66 53-24L38-44Z"
  :love     => "M0-34Q-22-60-12-72Q-4-68 0-56Q4-68 12-72Q22-60 0-34Z"
}

table brows(mask: Mask) -> Str {
  :rage     => "M-32-27L-6-15M32-27L6-15"
  :mischief => "M-30-19L-9-16M8-22Q20-36 31-24M-29-6Q-19-13-9-6"
  :joy      => "M-30-24Q-19-34-8-26M30-24Q19-34 8-26"
  :fright   => "M-30-26Q-20-36-9-33M30-26Q20-36 9-33"
  :grief    => "M-32-16Q-16-18-7-30M32-16Q16-18 7-30"
  :slumber  => "M-29-9Q-19 3-8-9M29-9Q19 3 8-9"
  :love     => "M-34-32Q-23-40-12-32M34-32Q23-40 12-32"
}

table eyes(mask: Mask) -> Str {
  :rage     => "M-30-17L-8-7Q-26 3-30-17ZM30-17L8-7Q26 3 30-17Z"
  :mischief => "M8-8Q18-23 30-12Q22 1 8-8Z"
  :joy      => "M-30-6Q-19-29-8-6Q-19-13-30-6ZM30-6Q19-29 8-6Q19-13 30-6Z"
  :fright   => "M-28-10a10 13 0 1 0 20 0 10 13 0 1 0-20 0M8-10a10 13 0 1 0 20 0 10 13 0 1 0-20 0"
  :grief    => "M-30-3Q-18-8-9-16Q-8 2-30-3ZM30-3Q18-8 9-16Q8 2 30-3Z"
  :slumber  => ""
  :love     => "M-20-1C-42-16-27-30-20-19C-13-30 2-16-20-1ZM20-1C42-16 27-30 20-19C13-30-2-16 20-1Z"
}

table mouth(mask: Mask) -> Str {
  :rage     => "M-20 25Q0 15 20 25L17 39Q0 33-17 39Z"
  :mischief => "M-18 25Q8 28 27 11Q16 46-18 25Z"
  :joy      => "M-25 16Q0 24 25 16Q18 44 0 44T-25 16Z"
  :fright   => "M-10 33a10 15 0 1 0 20 0 10 15 0 1 0-20 0"
  :grief    => "M-18 39Q-14 20 0 20T18 39Q0 29-18 39Z"
  :slumber  => "M-6 30a6 5 0 1 0 12 0 6 5 0 1 0-12 0"
  :love     => "M-14 22Q0 28 14 22Q0 46-14 22Z"
}

import icons { Icon }
import ../rules/plan { Gift }

pub view GiftIcon(gift: Gift) {
  match gift {
    :letter => <Icon name={icons.mail}/>
    :savings => <Icon name={icons.coins}/>
    :seeds => <Icon name={icons.sprout}/>
  }
}

<svg xmlns="http://www.w3.org/2000/svg" viewBox="0 0 33 32">
  <path fill="#b8432f" d="M0 0h33v32H0z"/>
  <path fill="#24385b" d="M18 0h15v15H18zM14 18h4v4h-4z"/>
  <path fill="#e0a339" d="M0 18h14v14H0zM18 15h7v7h-7z"/>
  <path fill="#efe3cb" d="M14 22h10v10H14z"/>
  <path fill="#3f7a70" d="M24 23h9v9h-9z"/>
  <path fill="#e5a595" d="M25 15h8v8h-8z"/>
</svg>
